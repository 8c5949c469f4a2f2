# Port Siding Move Finder

This web page helps a foreman to plan shunting in a port. You draw the tracks, enter their lengths
and park the wagons. The page then finds how a train can reach a quay with the fewest reversals and
room for each, and writes a move card for the crew. It has no server, and keeps its yard in the
browser. It's written in Stet, whose pages are experimental.

    stet run --watch    # serves it at http://127.0.0.1:8080
    stet test           # the page's tests need Chromium
    stet prove
    stet release        # writes the site to site/dist

## Plan your first move

The page opens on an example, North Harbor, with the Grain train chosen.

1. Choose **Cold store** as the Destination. There's no route, and the page offers two remedies. The
   first is "Clear Fish vans off Cold store."
2. Choose **Grain quay** instead. The card says "From Siding 2 · 2 reversals · 928 m", and "The
   wagons arrive first, led by Tank 5". It has three moves, and this is the first:

       Wagons first, 190 m
       Switch 2 left, for Siding 2
       Switch 1 left, for Ladder
       Stop on West neck, tail 5 m past switch 1. Reverse.
       Needs 79 m, and has 100 m up to the buffer stop.

3. Press **Play** to watch the route, or **Print** to print the card.
4. Press **Mark as done, and park the train there**. The page says "The train is standing at its
   destination." Undo puts the train back.

You can also click a train, a track or wagons to fetch on the schematic, and ask for one end to
arrive first. If you drag some parked wagons, the route follows. Besides a Move, you can ask to
**Deliver** wagons or to **Fetch** them.

To draw your own yard, choose **Edit the yard**, and lay track by dragging. Enter the real lengths,
mark the quays, park wagons and make up trains. New has an empty yard and three examples, and Save
and Open use a file. Press `?` for the keys.

## The rules

A *cut* is a parked train or string of wagons. A switch joins three tracks, which are its *toe* and
two *branches*. A yard has one *clearance*, which starts at 5 m. Lengths are whole meters.

### Routes

- The best route or job has the fewest reversals, and then the fewest meters, over all that the
  locomotive does. Setting off either way isn't a reversal, even after coupling or uncoupling.
- A train stops the clearance past a switch, and at least that far short of wagons or a buffer stop.
  So it needs its length and twice the clearance. The room to reverse may take in several tracks and
  switches, but the destination is one track, which has to have all of that room.
- A train reverses only on a switch's toe side, and may set back along either branch, including the
  one that it came by. So it may run through its destination and back in, with its other end first.
- No card has moves that only bring the train back to the same spot, the same way round. So a train
  can't reverse on its destination and lap an oval to that spot, even if there's no other way for
  the chosen end to arrive first.
- Wagons or other trains block a switch if they're within the clearance down the branch that the
  train doesn't take. That's measured along the rails, through any joints and other switches,
  whichever way those face.
- Nothing is pushed aside, and nothing is coupled or uncoupled but as the card says.

### Jobs

- **Move** takes the whole train to the destination. The other jobs keep every rule of a route, for
  the train as it's then made up.
- **Deliver** leaves some or all of the wagons, counted from the rear, as a new cut. The train
  arrives wagons first, unless you ask for the locomotive, and needs the room that a Move does. It
  goes on until it's the clearance short of the first parked vehicle or the track's end, and
  uncouples. A train that's already there only uncouples.
- Deliver may use one **run-round**, if all the wagons are to be left and there's no such job
  without one. The train stays where it's parked, or stops as a Move would on any track but the
  destination, even the one that it set off from. The locomotive goes alone to the wagons' other
  end, and meanwhile they count as parked.
- Deliver can **couple on** to what's there. The train goes on until it touches the first cut,
  couples, and uncouples the wagons that it's to leave. They join that cut, which keeps its name and
  the way that it faces, and nothing that was standing there moves. The train needs its length and
  one clearance on the destination.
- **Fetch** comes up to either end of a cut until they touch. They may be touching already, even
  across a joint or a switch. The longer train keeps its name, and goes on as in a Move, to any
  track but the cut's own.

### Coupling

- A train couples wagons first, to a cut that has no locomotive. A lone locomotive couples by either
  end, and its free end becomes its front.
- The whole train and the cut may have 40 vehicles between them, even if only some are to be left.
- As it couples, a train may stand over several tracks and switches. It sets off either way along
  those rails, and no switch is changed under it.
- A train that comes through a switch and couples less than the clearance past it still counts as
  standing over it, in a run-round too. It may go back the way that it came, but to take the other
  branch it needs an ordinary reversal. A train that was parked that close may take either.

### Asking, and the answer

- Choosing another job goes back to its usual end first, and choosing another train goes back to all
  its wagons.
- "Couple on to what's there" is off at first. It's offered when something is parked on the
  destination and the train isn't. Elsewhere it has no effect, but is remembered.
- One card gives the whole job. It has each move's switch settings, stop and room, the end that
  arrives first, and each coupling and uncoupling, with the train's order afterwards.
- Left and right are as seen from a switch's toe, and go by where the branches first part in the
  drawing. If one is drawn on top of the other they mean nothing, and the switch's form says which
  the card will use.
- A card warns that the locomotive will be shut in if it leads wagons onto a destination with a
  buffer stop or parked vehicles ahead. Those may be beyond a joint, but not beyond a switch.
- No line of the card begins with a switch's number, which would read as a step. The number stays
  with the word before it, unless the two are too long for one line.
- Marking a job as done is one step for Undo. After a Deliver or a Fetch, the page says that it's
  done until you ask again or change the yard, after a reload and in any other tab too.
- If there's no route, the page says which part of the job can't be done, and why. It looks for
  parked wagons to clear, or the fewest to uncouple, and says whether those can be left standing or
  have to be cleared. It offers no remedy that would leave nothing to couple on to.

### Editing

- A cut stands on one track, and a locomotive is at one end of its train. A cut that gets longer
  shifts along its track if it has to, and the edit is refused if there's no room between its
  neighbors.
- A track that starts or ends in the middle of another is a branch of the new switch, so trains
  still run both ways along the old line. The toe is the part of the old track that leads more
  nearly away from the new one, going by their far ends.
- Where a track is laid to a joint or an end that's already there, the toe is a guess: the track
  that leads most nearly away from the others. If that's the new one, trains can't run along the old
  line until you choose another. Any of a switch's tracks can be its toe.
- No two tracks have the same name, whatever its case, and nor do two switches. The editor also
  refuses a name that differs only in blanks, invisible marks or how an accent was typed. Cuts may
  share a name, and if they share a track too, the advice gives a vehicle's number as well.
- A track's form leads to its ends and to what's parked on it, and their forms can move them without
  a drag.

### The schematic

- The drawing isn't to scale. Tracks that only cross in it don't meet, as at a bridge.
- Names are at least 9 pixels high. Where they'd collide, some are left out until you zoom in. The
  switches where the train reverses are kept first, then the route's other switches, and then its
  destination. A track's length is only given if there's room.
- No name or length covers a parked vehicle, so a name may stand further from its track or be left
  out. Flags and vehicles' numbers stay small until you zoom in, and a printout has the screen's
  names.
- Tapping or clicking a name or a length chooses its own track or switch, even where it's drawn over
  other rails. A switch can't be a destination, so its number does nothing while a move is being
  planned. Laying track, parking and dragging go by the rails alone.

### Files and storage

- Open says that a file isn't a saved yard if it has a key which Save never writes there, or lacks
  one which Save always writes, at any depth. The keys may be in any order.
- Open refuses a file that breaks the proved rules of a yard, which are below. It also refuses a
  switch with no toe or no name, blanks around a track's or a switch's name, two points in one
  place, two tracks between the same points, two vehicles with one number, and a locomotive that
  isn't at the front.
- If the browser's saved yard can't be read, the page shows an example and a warning, which isn't
  printed. "Save it as a file" gives the saved text exactly, for someone to mend and Open. The offer
  stays until you choose "Discard it" and confirm, and neither changes the yard on show. If a second
  yard becomes unreadable, only the newer is offered, and discarding it discards the older too.

## Limits

- The search stops after 20,000 positions, or 60,000 over all of a Deliver or a Fetch, and then says
  that a route may still exist. The advice gets as many again, and may stop short too. A yard of 50
  tracks can take seconds and reach the limit, if a long train spans many crossovers.
- The page doesn't check whether a moving train's own wagons block a switch by way of a track that
  it doesn't take. That needs a link shorter than the clearance across one tight loop, which no real
  yard has.
- A Deliver that only uncouples gives no warning.
- Choosing another track in a cut's form may turn it round.
- Shortening a track shifts no vehicles, and removing one removes what's on it.
- The card may swap the words of a right-to-left name, and a flag may cover a vehicle.
- Undo keeps the view, even after New or Open.

## What's proved

The proofs cover the answers that are worked out, in calls that return.

**Every route** keeps these rules ([rules.stet](site/src/routing/rules.stet) and
[search.stet](site/src/routing/search.stet)).

- The train keeps to the yard's tracks, and never passes directly between the two branches of a
  switch.
- It reverses only on the toe side of a switch, where its whole length fits clear of that switch and
  of parked wagons, and it sets back through that switch.
- It never runs into parked wagons, or passes a switch that they block, however many tracks away
  they stand. It only stops against a cut to couple, and then wagons first or as a lone locomotive.
- Its tail has cleared a switch or a joint before it passes that again in the same move. The same
  goes for one that it was parked just beyond, and comes round to on a loop.
- The first move starts where the train stands, along the rails that it's on. Each other one starts
  where the last stopped, with the other end leading. Each goes forward, except that a train may
  couple without moving.
- A route to a destination is for the train that was asked about, and ends with all of it on that
  track. If one end was asked for, that end arrives first.

**Every job** is made of such routes, couplings and uncouplings, each of which starts where the one
before left things ([stage_rules.stet](site/src/routing/stage_rules.stet),
[job.stet](site/src/routing/job.stet) and [job_rules.stet](site/src/routing/job_rules.stet)).

- No vehicle is lost or doubled, and nothing moves but the train. The train keeps its name, and its
  locomotive stays at its front. An uncoupling moves and reorders nothing.
- A coupling is to the cut that the train stopped against, which has no locomotive. Its wagons go
  behind the train in their own order, beginning with the one that was touched.
- A train that has come through a switch and couples less than the clearance past it sets off along
  the rails that it came by.
- The job ends with the train parked on its destination. A Fetch has coupled to the chosen cut and
  no other. A Deliver ends by leaving as many wagons as were asked for.
- A Deliver that has to travel comes in with the right end leading. Unless it couples on, it stops
  just the clearance short of a cut or the track's end.
- A Deliver that couples on comes up to a cut on the destination, with the whole train on that track
  and the clearance behind it. That cut gains the wagons, keeps its name and the way that it faces,
  and no new cut is left.

**A route parks its train** just where it stopped, in the same order and facing the same way
([arrival.stet](site/src/routing/arrival.stet)). There's always room for it, and nothing else moves.
After a Move or a Fetch, it keeps the clearance from both ends of its track and from other wagons on
it. After a Deliver, it's touching the wagons that it has left.

**The wagons keep their order** ([consist.stet](site/src/routing/consist.stet)). Each vehicle
touches the next whichever end leads, and a reversal moves none of them within the train.

**Every move card** matches its job ([card_rules.stet](site/src/routing/card_rules.stet)).

- It has a step for each move, with that move's leading end and distance.
- A step lists just the switches ahead of the train, in order, and names the branch that the route
  takes at each. It marks those that the train has already been over in that move, or stood over as
  it set off.
- For each route, it works out which end arrives first, and the vehicles' order from that end.
- It gives each coupling and uncoupling in its turn, and no others, with the two vehicles that it's
  between and the train's order afterwards. If wagons are coupled on, it gives the joined cut's name
  and order.

**Every yard** keeps three rules ([yard.stet](site/src/model/yard.stet)), and one that's read from a
file or from the browser is checked for them at run time.

- No two vehicles are on the same rails, and none overhangs its track.
- No more than three tracks meet at a point, and if it has a toe, that's one of them.
- No two tracks have the same name, and nor do two switches.

**The editor and the page** keep these.

- Adding, removing or measuring a vehicle never takes its cut past another, or moves any other.
  Removing one leaves the cut's front where it was, or its rear if it was the front one that went
  ([parking.stet](site/src/model/parking.stet)).
- A switch that a new track cuts into another has a toe, and that's never the new track
  ([handling.stet](site/src/drawing/handling.stet)).
- A name is only shown once it's been checked for overlap with every other that's shown, and with a
  list of vehicles ([labels.stet](site/src/drawing/labels.stet)).
- "Discard it" only acts once you've confirmed, and "Save it as a file" writes nothing to the
  browser's storage ([app.stet](site/src/app.stet) and [salvage.stet](site/src/state/salvage.stet)).

## What's only tested

Every other rule is only tested, and so is the fact that the page doesn't panic or hang.

- **A route is found if there is one, and it's the best.** The search is compared with a slow model
  that moves a meter at a time, for every destination and each end first. Move is compared in 20,000
  random yards with clearances of 1 to 50 m, Deliver and Fetch in 6,000, and coupling on in 12,000.
  That covers when a run-round is used, and that no switch is blocked needlessly. Move's choice
  among routes that tie is pinned in 3,000 yards.
- **The card can be driven.** A simulated crew works by the card alone, in 8,000 random yards and
  8,000 tight loops, on over 40,000 Delivers and Fetches, and on over 5,000 jobs that couple on. It
  checks left and right against the drawing, the tracks that the card says it stops on, that no
  switch is changed under the train, and that the train never comes back to a spot that it has left.
  Worked examples check the card's totals, room, warning and other words, and that its top gives the
  arrival of the job's last route.
- **Each remedy opens a route,** when it's followed to the letter in 1,500 random yards for a Move,
  800 for a Deliver or a Fetch, and 3,000 for coupling on. The causes have worked examples.
- **A tangle of 50 tracks is searched in full.** Measured by hand with `stet profile`, that takes
  0.1 to 0.3 seconds.
- **The page asks for the job that you chose, shows that answer, and saves it** when you mark it as
  done. Random sessions in two tabs mix requests with finished jobs, Undo and reloads, and both have
  to agree.
- **Edits do what they should.** An edit to a cut gives it the right vehicles, and is only refused
  if there's no room. Over 1,000 random switches are cut into the track that was drawn under a new
  one, with the right toe and the line still joined. The guess at a toe has worked examples.
- **Open accepts whatever the editor can save,** and makes its other refusals. Each key of each
  example's file is misspelled and left out in turn, and others are added.
- **Nothing but "Discard it" erases an unreadable yard,** and its file is exact. Random sessions mix
  those with edits, reloads and a full storage.
- **The drawing and the controls are right.** That includes that the check on names matches what's
  drawn, and has every parked vehicle. Each name is tapped where the browser draws it, in four
  yards, at two widths and two zooms.
- **The short definitions that the claims share with the code are right,** such as what counts as a
  switch and when two names are the same. A train's length, where parked wagons stand and whether
  they overlap have claims of their own.

## The code

In site/src, model/ has the yard and its edits, routing/ has the rules and the search, and drawing/
has the geometry. None of those has any state. state/ and views/ make the page from them.

In routing/, a `Scene` is a yard and one `Train`, which stands in a `Place`. `dispatch.plan` takes a
scene and an `Errand`, and answers with a `Job`, which is a row of `Stage`s. Each stage is an
uncoupling, or a `Route` from search.stet. If there's no job, causes.stet and remedies.stet make
trial searches, and advice.stet puts what they find into words.

The tests share their helpers through yards.tests, random_yards.tests and answers.tests in routing/,
and views/steps.tests. The spec functions, the slow models in crawl.tests and crawl_jobs.tests, and
the crew in crew.tests look like copies of the code on purpose. Don't merge them with the code that
they check.

The page uses Stet's look, data table, sortable list, undo, gestures, file button, icons, tabs,
menus, dialogs, toasts, tooltips and shortcuts. It leaves out:

- extra/zoomable's frame, since a yard has no edges. Its guide points to extra/gestures for that,
  and its buttons are used.
- extra/panes, since the card reads best at one width, and goes under the schematic on a phone.
- widgets/combobox, since trains and tracks are mostly picked on the schematic, and a plain select
  covers the rest.
