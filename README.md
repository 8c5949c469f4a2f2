# Port Siding Move Finder

A web page that finds how a locomotive and its wagons can reach a quay, with room for each
reversal. It has no server, and keeps its yard in the browser. It's written in Stet, whose pages are
experimental.

    stet run --watch    # serves it at http://127.0.0.1:8080
    stet test           # the page's tests need Chromium
    stet prove
    stet release        # writes the site to site/dist

## Using it

**Plan a move.** Click a train and then a track or its name, or choose them in the side panel. You
can also ask for one end to arrive first. The move card lists each move's switch settings, where it
stops and how much room there is, and says which end arrives first. You can play the route, print
the card, or mark the move as done. Drag some parked wagons, and the route follows. If there's no
route, the page says why, and looks for parked wagons to clear, or the fewest to uncouple, that
would open one. It says whether uncoupled wagons can be left where they stand, or have to be cleared
off the track.

**Deliver or fetch wagons.** Deliver leaves some or all of a train's wagons at the destination, and
Fetch couples to a cut and takes it there. One card gives the whole job, with where to couple and
uncouple, and the train's order afterwards. Marking it as done is one step for Undo. If there's no
route, the page says which part can't be done. Wagons to fetch can be clicked on the schematic. To
add delivered wagons to those that are on the destination, choose "Couple on to what's there".

**Edit the yard.** Lay track by dragging. Where three tracks meet there's a switch, and you can
choose any of them as its toe. Enter the real lengths, mark the quays, park wagons and make up
trains. New has an empty yard and three examples, and Save and Open use a file. Press `?` for the
keys. A track's form leads to its ends and to what's parked on it, and their forms can move them
without a drag.

**If the saved yard can't be read,** the page shows an example and a warning, which isn't printed.
"Save it as a file" gives the saved text exactly as it was, for someone to mend and Open. The offer
stays until you choose "Discard it" and confirm, and neither changes the yard on show. If a second
yard becomes unreadable, only the newer is offered, and discarding it discards the older too.

## The three jobs

- **Move** takes the whole train to the destination.
- **Deliver** leaves wagons, counted from the rear. The train arrives wagons first, unless you ask
  for the locomotive, and needs the room that a Move does. It goes on until it's the clearance short
  of the first parked vehicle or the track's end, and uncouples. The wagons become a new cut. A train
  that's already there only uncouples.
- If there's no route otherwise, and all the wagons are to be left, Deliver may use one
  **run-round**. The train stays where it's parked, or stops as a Move would on any track but the
  destination. That may be the track that it set off from. The locomotive goes alone to the wagons'
  other end, and meanwhile they count as parked.
- Deliver can **couple on** to what's there. That's off at first, and is offered when something is
  parked on the destination and the train isn't. Elsewhere it has no effect, but is remembered. The
  train goes on until it touches the first parked vehicle, couples, and uncouples the wagons that
  it's to leave. They join that cut, which keeps its name and the way that it faces, and nothing that
  was standing there moves. The train needs its length and one clearance on the destination. The job
  is the best that ends this way, with a run-round only if there's no such job without one.
- Coupling on keeps the rules of any coupling. The wagons arrive first, the cut has no locomotive,
  and the whole train and the cut have no more than 40 vehicles between them. If it can't be done,
  the page says why, and offers no remedy that would leave nothing to couple to.
- **Fetch** comes up to either end of a cut that has no locomotive, wagons first, until they touch.
  They may be touching already, even across a joint or a switch. The longer train keeps its name, and
  goes on as in a Move, to any track but the cut's own. More than 40 vehicles are refused.
- A lone locomotive couples by either end, and its free end becomes its front.
- As it couples, a train may stand over several tracks and switches. It sets off either way along
  those rails, and no switch is changed under it.
- If a train comes through a switch and couples less than the clearance past it, it counts as still
  standing over that switch, in a run-round too. It may go back the way that it came, but to take the
  other branch it needs an ordinary reversal. A train that was parked that close may take either.
- Setting off after coupling or uncoupling isn't a reversal. Every other rule of a route holds, for
  the train as it's then made up. The best job has the fewest reversals, and then the fewest meters,
  over all that the locomotive does.
- Choosing another job goes back to its usual end first, and choosing another train goes back to all
  its wagons. Once a Deliver or a Fetch is marked as done, the page says so until you ask again or
  change the yard, after a reload and in any other tab too.
- A card warns that the locomotive will be shut in if it leads wagons onto a destination with a
  buffer stop or parked vehicles ahead. Those may be beyond a joint, but not beyond a switch.

## What the brief left open

- The best route has the fewest reversals, and then the fewest meters. Setting off either way is free.
- A yard has one *clearance*, which starts at 5 m. A train stops that far past the switch, and at
  least that far short of wagons or a buffer stop. So it needs its length and twice the clearance.
- The room to reverse may take in several tracks and other switches. The destination is one track,
  which has to have all of that room by itself.
- A train reverses only on a switch's toe side, and may set back along either branch, including the
  one that it came by. So it may run through its destination and back in, with its other end first.
- No card has moves that only bring the train back to the same spot, the same way round. That rules
  out reversing on the destination and going round an oval to that spot, even where there's no other
  way for the end that was asked for to arrive first.
- Wagons block a switch if they're within its clearance down the branch that the train doesn't take.
  That's measured along the rails, through any joints and other switches, whichever way those face.
  Other trains count as parked wagons.
- Under way, a train's own wagons don't block a switch by way of a track that it doesn't take. That
  needs a link shorter than the clearance between two parts of one tight loop, which no real yard
  has. The page doesn't check for it.
- Nothing is pushed aside on the way, and nothing is coupled or uncoupled but as the card says. A
  locomotive is at one end of its train.
- A parked train or string of wagons, which is a *cut*, stands on one track. Lengths are whole
  meters, and the drawing isn't to scale. Tracks that only cross in the drawing don't meet, as at a
  bridge.
- A cut that gets longer shifts along its track if it has to, and the edit is refused if there's no
  room between its neighbors.
- A track that starts or ends in the middle of another is a branch of the new switch, so trains
  still run both ways along the old line. The toe is the part of the old track that leads more nearly
  away from the new one, going by where their far ends are.
- Where a track is laid to a joint or an end that's already there, the shape can't settle the toe,
  so it's a guess: the track that leads most nearly away from the others. That may be the new one,
  and then trains can't run along the old line until you choose another toe.
- Left and right are as seen from a switch's toe, and go by where the two branches first part in the
  drawing. If one is drawn on top of the other they mean nothing, and the switch's form says which
  the card will use.
- No line of the card begins with a switch's number, which would read as a step. The number stays
  with the word before it, unless the two are too long for one line.
- The names of tracks and switches on the schematic are at least 9 pixels high. Where they'd collide,
  some are left out until you zoom in. The switches where the train reverses are kept first, then the
  route's other switches, and then its destination. A track's length is only given if there's room.
  No name or length covers a parked vehicle: a name stands further from its track, or is left out.
  Flags and vehicles' numbers stay small until you zoom in, and a printout has the screen's names.
- Tapping or clicking a name or a length chooses its own track or switch, even where it's drawn over
  other rails. A switch can't be a destination, so its number does nothing while a move is being
  planned. Laying track, parking and dragging go by the rails alone.
- The search stops after 20,000 positions, or 60,000 over all the parts of a Deliver or a Fetch, and
  then says that a route may still exist. The search for remedies gets as many again.
- No two tracks have the same name, whatever its case, and nor do two switches. The editor also
  refuses a name that differs only in blanks, invisible marks or how an accent was typed.
- Cuts may share a name. If they share a track too, the advice gives a vehicle's number as well.
- Open says that a file isn't a saved yard if it has a key which Save never writes there, or lacks one
  which Save always writes, at any depth. The keys may be in any order.
- Open refuses a file that breaks a yard's rules, which are below. It also refuses a switch with no
  toe or no name, blanks around a track's or a switch's name, two points in one place, two tracks
  between the same points, two vehicles with one number, and a locomotive that isn't at the front.

## Limits

- Choosing another track in a cut's form may turn it round.
- The card may swap the words of a right-to-left name, and a flag may cover a vehicle.
- Shortening a track shifts no vehicles, and removing one removes what's on it.
- A Deliver that only uncouples gives no warning.
- The search and the advice may stop short in a large or tangled yard.
- Coupling on counts the whole train toward the 40 vehicles.
- Undo keeps the view, even after New or Open.

## The rules

### Proved

The proofs cover the answers that are worked out. It's only tested that the page asks for the job
that you chose, shows that answer, and saves it when you mark it as done.

Of every **route** that the search returns ([rules.stet](site/src/routing/rules.stet), and
[search.stet](site/src/routing/search.stet) for the last):

- A train keeps to the yard's tracks, and never passes directly between the two branches of a switch.
- It reverses only on the toe side of a switch, where its whole length fits clear of that switch and
  of parked wagons, and it sets back through that switch. Setting off the other way after a
  coupling isn't a reversal, and has a rule of its own below.
- It never runs into parked wagons, or passes a switch that they block, however many tracks away
  they stand. It only stops against a cut to couple to it, and then wagons first or as a lone
  locomotive.
- If it passes a switch or a joint twice in one move, its own tail has cleared it first. The same
  goes for one that it was parked just beyond, and comes round to on a loop.
- The first move starts where the train stands, along the rails that it's on. Each other one starts
  where the last stopped, with the other end leading. Each move goes forward, except that a train may
  couple without moving.
- A route to a destination is for the train that was asked about, and ends with all of it on the
  chosen track. If one end was asked for, that end arrives first.

Of every **job** ([stage_rules.stet](site/src/routing/stage_rules.stet),
[job.stet](site/src/routing/job.stet) and [job_rules.stet](site/src/routing/job_rules.stet)):

- It's made of such routes, couplings and uncouplings. Each starts from where the one before it left
  the train and the wagons.
- No vehicle is lost or doubled, and nothing moves but the train. The train keeps its name, and its
  locomotive stays at its front.
- A coupling is to the cut that the train stopped against, which has no locomotive. Its wagons go
  behind the train in their own order, beginning with the one that was touched.
- If a train has come through a switch and couples less than the clearance past it, it sets off along
  the rails that it came by. So, as at a reversal, it only sets back onto the other branch once all
  of it is the clearance clear.
- An uncoupling moves and reorders nothing.
- The job ends with the train parked on its destination. A Fetch has coupled to the chosen cut and no
  other. A Deliver ends by leaving as many wagons as were asked for.
- A Deliver that has to travel comes in with the right end leading. Unless it couples on, it stops
  just the clearance short of a cut or the track's end.
- A Deliver that couples on comes up to a cut on the destination, with the whole train on that track
  and the clearance behind it. That cut gains the wagons, and keeps its name and the way that it
  faces. No vehicle but the train's own has moved, and no new cut is left.

Of the **wagons' order** ([consist.stet](site/src/routing/consist.stet)):

- Each vehicle touches the next whichever end leads, and a reversal moves none of them within the
  train.

Of every **move card** ([card_rules.stet](site/src/routing/card_rules.stet)):

- It has a step for each move, with that move's leading end and distance.
- A step lists just the switches that are ahead of the train in that move, in order, and names the
  branch that the route takes at each. It marks those that the train has already been over in that
  move, or stood over as it set off. Whether that branch is rightly called left or right is only
  tested.
- For each route, it works out which end arrives first, and the vehicles' order from that end. It's
  only tested that the top of the card gives these for the job's last route.
- It gives each coupling and uncoupling in its turn, with the two vehicles that it's between and the
  train's order afterwards, and gives no others. If wagons are coupled on, it gives the joined cut's
  name and order as they then are.

Of **where a route parks its train** ([arrival.stet](site/src/routing/arrival.stet)):

- The train stands just where the route stopped, in the same order, and faces the way that it did
  there. There's always room for it, and nothing else moves.
- After a Move or a Fetch, it keeps the clearance from both ends of its track and from other wagons
  on it. After a Deliver, it's touching the wagons that it has left.

Of an **edit to a cut's vehicles** ([parking.stet](site/src/model/parking.stet)):

- Adding, removing or measuring a vehicle never takes its cut past another, or moves any other.
- Removing one leaves the cut's front where it was, or its rear if it was the front one that went.

Of a **track that's laid** ([handling.stet](site/src/drawing/handling.stet)):

- A switch that it cuts into another track has a toe, and that's never the new track.

Of every **yard** ([yard.stet](site/src/model/yard.stet)). One that's read from a file or from the
browser is checked for these at run time:

- No two vehicles are on the same rails, and none overhangs its track.
- No more than three tracks meet at a point, and if it has a toe, that's one of them.
- No two tracks have the same name, and nor do two switches.

Of the **names on the schematic** ([labels.stet](site/src/drawing/labels.stet)):

- A name is only shown once it's been checked for overlap with every other name that's shown, and
  with a list of vehicles. It's only tested that the check matches what's drawn, and that the list
  has every parked vehicle.

Of a **saved yard that can't be read** ([app.stet](site/src/app.stet) and
[salvage.stet](site/src/state/salvage.stet)):

- "Discard it" only acts once you've confirmed, and "Save it as a file" writes nothing to the
  browser's storage. That nothing else erases it is only tested.

### Only tested

The proofs are about calls that return, so it's only tested that the page doesn't panic or hang. So
are these:

- That a route is found if there is one, and that it's the best, and so that no switch is blocked
  needlessly. The search is compared with a slow model, which moves a meter at a time, on 20,000
  random yards with clearances of 1 to 50 m, for every destination and each end first.
- The same for Deliver and Fetch, on 6,000 random yards. That covers when a run-round is used, and
  that it's to the wagons' other end. Coupling on is compared on 12,000. Move's choice among routes
  that tie is pinned on 3,000.
- That no card brings a train back to a spot that it has left, the same way round. The search refuses
  such a stop, and the simulated crew below checks after every move, on 8,000 tight loops as well.
- That the tests' tangle of 50 tracks is searched in full. Its time was measured by hand with
  `stet profile`, and is about a tenth of a second. Another yard of that size can take seconds and
  reach the search's limit, if a long train spans many crossovers.
- That left and right are as they're drawn, that the switches under a reversing train still lie as it
  needs them, and the tracks that the card says it stops on. A simulated crew drives by the card
  alone in 8,000 random yards, and works over 40,000 jobs by it, with no switch changed under a train.
  It couples on in over 5,000 more. The card's totals, room, warning and other words have worked
  examples.
- The advice when there's no route. Each remedy is followed to the letter in 1,500 random yards, and
  has to open one. So is each for a Deliver or a Fetch, in 800, and for coupling on, in 3,000. The
  cause that it gives has worked examples.
- That an unreadable yard stays on offer, that its file is exact, and that saving or discarding it
  leaves the yard on show alone. Random sessions mix those with edits, reloads and a full storage.
- That every tab gives the same answer, and says when a job is done. Random sessions in two tabs mix
  requests with finished jobs, Undo and reloads.
- That the editor refuses names that only look the same.
- Open's other refusals, and that it accepts whatever the editor can save. Each key of each example's
  file is misspelled and left out in turn, and others are added.
- The one-line definitions that the claims share with the code, such as what counts as a switch and
  when two names are the same. A train's length, where parked wagons stand and whether they overlap
  have claims of their own.
- That each end of a new track cuts a switch into the track that was drawn under it, which part
  becomes the toe, and that the line stays joined at its far ends. That's tried on over 1,000 random
  switches. The guess at a joint or an end has worked examples.
- That an edit to a cut's vehicles gives it the right ones, and is only refused if there's no room.
- Everything that's drawn, including the card, the names on it and where its lines break, and all
  the controls. That takes in Play, Undo, when coupling on is offered, and the size and choice of the
  schematic's names. Each name is tapped where the browser draws it, in four yards, at two widths and
  two zooms.

## The code

In site/src, model/ has the yard and its edits, routing/ has the rules and the search, and drawing/
has the geometry. None of those has any state. state/ and views/ make the page from them.

In routing/, a `Scene` is one train as it stands in a yard, and a `Route` takes it to a stop or up to a
cut. A `Stage` is a route or an uncoupling, with the `Scene` before and after. A job is asked for as an
`Errand`, and dispatch.stet answers with a `Job`, which is a row of stages.
A Deliver that couples on is an errand of its own, `couple_on`.

The page uses Stet's look, data table, sortable list, undo, gestures, file button, icons, tabs, menus,
dialogs, toasts, tooltips and shortcuts. It leaves out:

- extra/zoomable's frame, since a yard has no edges. Its guide points to extra/gestures for that, and
  its buttons are used.
- extra/panes, since the card reads best at one width, and goes under the schematic on a phone.
- widgets/combobox, since trains and tracks are mostly picked on the schematic, and a plain select
  covers the rest.
