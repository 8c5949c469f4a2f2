# Port Siding Move Finder

A web page that finds how a locomotive and its wagons can reach a quay, with room for each
reversal. It has no server, and keeps its yard in the browser. It's written in Stet, whose pages are
experimental.

    stet run --watch    # serves it at http://127.0.0.1:8080
    stet test           # many of the page's tests need Chromium
    stet prove
    stet release        # writes the site to site/dist

## Using it

**Plan a move.** Click a train and then a track, or choose them in the side panel. You can also ask
for one end to arrive first. The move card lists each move's switch settings, where it stops and how
much room there is, and says which end arrives first. You can play the route, print the card, or
mark the move as done. Drag some parked wagons, and the route follows. If there's no route, the page
says why, and looks for parked wagons to clear, or the fewest to uncouple, that would open one. It
says whether uncoupled wagons can be left where they stand, or have to be cleared off the track.

**Edit the yard.** Lay track by dragging. Where three tracks meet there's a switch, and its toe is
guessed from the shape until you choose another. Enter the real lengths, mark the quays, park wagons
and make up trains. New has an empty yard and three examples, and Save and Open use a file. Press `?`
for the keys.

## What the brief left open

- The best route has the fewest reversals, and then the fewest meters. Setting off either way is free.
- A yard has one *clearance*, which starts at 5 m. A train stops that far past the switch, and at
  least that far short of wagons or a buffer stop. So it needs its length and twice the clearance.
- The room to reverse may take in several tracks and other switches. A train always sets back onto
  the other branch. The destination is one track, which has to have all of that room by itself.
- Wagons within the clearance of a switch block it. Other trains count as parked wagons.
- Nothing is coupled, uncoupled or pushed aside on the way. A locomotive is at one end of its train.
- A parked train or string of wagons stands on one track. Lengths are whole meters, and the drawing
  isn't to scale. Tracks that only cross in the drawing don't meet, as at a bridge.
- Left and right are as seen from a switch's toe, and come from the drawing.
- The search stops after 20,000 positions, and then says that a route may still exist.

## The rules

These are **proved** of every route that the search returns. The first four are stated in
[rules.stet](site/src/routing/rules.stet), and the last in
[coupling.stet](site/src/routing/coupling.stet).

- A train keeps to the yard's tracks, and never passes directly between the two branches of a switch.
- It reverses only beyond a switch, where its whole length fits clear of that switch and of parked
  wagons.
- It never runs into parked wagons, passes a switch that they block, or comes back to a switch or a
  joint before its own tail has cleared it.
- The first move starts where the train is parked, and each other one starts where the last stopped,
  with the other end leading.
- The route is for the train that was asked about, and ends with all of it on the chosen track. If
  one end was asked for, that end arrives first.
- The wagons keep their coupled order. Each one touches the next whichever end leads, and a reversal
  moves none of them within the train.

It's also proved that a yard never has two vehicles on the same rails, a vehicle that overhangs its
track, or more than three tracks at a point. A saved yard is checked for those as it's read.

These are **only tested**:

- That a route is found if there is one, and that it's the best. The search is compared with a slow
  model, which moves a meter at a time, on 8,000 random yards.
- The small helpers that the claims share with the code: a train's length, where parked wagons stand
  as seen from either end of their track, and whether two strings of wagons overlap.
- The move card's switch settings, figures and words, and the advice when there's no route.
- Guessing a switch's toe, and where a train is parked once its move is done.
- Everything that's drawn, including where the vehicles are shown, and all the controls.

## The code

In site/src, model/ has the yard and its edits, routing/ has the rules and the search, and drawing/
has the geometry. None of those has any state. state/ and views/ make the page from them.

The page uses Stet's look, data table, sortable list, undo, gestures, file button, icons, tabs, menus,
dialogs, toasts, tooltips and shortcuts. It leaves out:

- extra/zoomable's frame, since a yard has no edges. Its guide points to extra/gestures for that, and
  its buttons are used.
- extra/panes, since the card reads best at one width, and goes under the schematic on a phone.
- widgets/combobox, since trains and tracks are mostly picked on the schematic, and a plain select
  covers the rest.
