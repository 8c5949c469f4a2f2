# Reviews

## 2027-01-08, at 8c867ef

I read the code and its claims, and drove the page in Chromium, with a mouse and by touch. I found
four bugs, none of them in a route or a card's settings.

- A crew of my own drove 1,347 cards a meter at a time, in 509 random yards. 127 of them coupled on,
  and 10 had a run-round. None hit a wagon or passed a switch that was blocked or set against it.
  Each ended in the yard that marking it as done gave, and one Undo took it back. No name covered a
  parked vehicle, at 390 or 1300 pixels wide. I didn't check that those jobs were the best.
- These were right: coupling on at the edge of its room and at 40 and 41 vehicles, tracks of 1 and
  9,999 m, mistyped lengths, dragging wagons into order, a full storage, the printed layout, Undo
  after Open, and files that were empty, cut short, doubled or began with a byte order mark.

### Bugs, worst first

**1. After a reload, a job that's done comes back as a card for other wagons.**

- Input: at North Harbor, deliver the Harbor pilot's last wagon to the Cold store, coupling on. Mark
  it as done, and reload.
- Right answer: "That job is done." README.md says that the page says so "until you ask again or
  change the yard", and the foreman has done neither.
- The page gives a new card with the very same title, "Harbor pilot: deliver 1 wagon to Cold store".
  It tells the crew to uncouple between Locomotive 6 and Flat 7, which nobody asked for, and can be
  printed and marked as done. A plain Deliver of one wagon does the same, in a second tab too.
- Likewise, fetch the Fish vans to the Quay lead with the Grain train, mark it as done, and reload.
  The page says "No route to Quay lead", where the train is now standing.

**2. Open takes a file that isn't a yard, and drops what it doesn't recognize without a word.**

- Input: open a file that holds `{"name":"my-app","version":"1.0.0"}`, as a package.json would. Or
  open a saved yard that's been wrapped as `{"name":"backup","yard":…}`.
- Right answer: "That file isn't a yard that was saved from this page", as for other such files, and
  no change to the yard.
- The page opens it as an empty yard, and saves that over the browser's. If the foreman's own yard
  is on show, it first asks the usual "Replace …?". Undo brings the old one back, until a reload.
- A slip in a file that's mended by hand, as README.md suggests, gives a wrong card in the same way.
  North Harbor with `"clearance":10` has no route for the Grain train to the Container quay. With
  `"Clearance":10` it opens with no warning, and gives the 977 m card for a clearance of 5 m. With
  `"cut"` for `"cuts"`, it opens with every vehicle gone.

**3. On a phone, tapping a track's name can choose a different track.**

- Input: at North Harbor, in a window 390 pixels wide, tap the middle of the words "Quay lead".
- Right answer: the destination is the Quay lead. Tapping "West neck" or "Harbor line" chooses that
  track, and a name should never choose another.
- The page gives the card "Grain train to East ramp". Tapping "Siding 1" chooses Siding 2, and says
  "The train is standing at its destination." Seven more of the 15 names on show do nothing, such as
  "Cold store" and "East neck", so the last card stays up.

**4. The card swaps the words of a name that's written from right to left.**

- Input: at North Harbor, rename the West neck to `רציף צפוני`, and read the first step of the card.
- Right answer: the name as it was typed, which is how the schematic shows it. The crew goes by names.
- "Stop on …" has the two words in the opposite order. A switch's setting shows such a name rightly.

### For the owner to decide

README.md allows each of these.

- **After coupling, a train may change direction with no clearance from the switch.** Make a Siding
  and a Quay the branches of a switch, and a Neck its toe, each 100 m long. Park a 12 m locomotive
  on the Siding, and two vans 12 m along the Neck, and fetch them to the Quay. The locomotive stops
  0 m past the switch, and the card has the switch changed there and sends it back down the other
  branch, as "0 reversals". With the vans a meter nearer, it first draws 5 m clear. SPEC.md has a
  train reverse only where it's clear of the switch. Should that need the clearance here too?
- **A yard of 50 tracks can be too much for the search,** though the ticket for Deliver asked for an
  answer within a second. Join two lines by 16 crossovers that face each way in turn, each 15 m long
  with 15 m between them, and deliver 39 vans from the start of one line to the end of the other.
  Under `stet run`, the page froze for 3 s and then said that a route may exist. At 20 m it answered
  in 2.3 s. A ladder yard of 50 tracks took 0.1 s. Is such a yard likely enough to matter?
- **Coupling on counts the whole train toward the 40 vehicles.** A locomotive with 20 vans can't
  leave one of them with a cut of 20, though that would make only 21. The page says why.
- **A route's flag can hide a parked vehicle.** When the Harbor pilot couples on at the Cold store,
  "2 Reverse" covers the Grain train's locomotive, in a window 1300 pixels wide.

## 2027-01-08, at 4500385

A second look at the same code, where the review above didn't go. Its four bugs are still open. I
drove the released page in Chromium, and found two more.

- I wrote a model from README.md's rules, and compared it with the page on 7,352 requests in 3,924
  random yards. They took in Move, Deliver, coupling on and Fetch, and 138 had a run-round. It
  checked for the best job, and for which cuts the advice says to clear. Nine differed. In eight the
  page was right, since my model had let a train meet its own tail. The ninth led to bug 1.
- Ladder yards of 24 to 141 tracks, with a train of 20 vans, got a Deliver with a run-round in a
  third of a second at most. Laying 2,380 spurs never swapped an older switch's left and right.
- These were right too: keys pressed in a field, in a select and under Help, entering lengths in the
  sorted table, a field left half typed, a job done in a second tab during an edit, a double tap on
  "Mark as done", and printing in dark mode.

### Bugs, worst first

**1. A card runs the train through its destination and backs it in, after moves that do nothing.**

- Input: at North Harbor as it comes, choose Deliver, and the Middle road as the destination.
- Right answer: not this card. README.md says that a train "never runs through its destination and
  backs in", unless it's on its way to be turned, and this one isn't turned. By that rule there's no
  route. If the owner would rather allow it, this same card without moves 3 to 6 does the job in
  2 reversals and 719 m.
- The page gives 6 reversals and 1,255 m. Move 2 runs through the Middle road, and stops on the East
  neck. Moves 3 to 6 go down to the Dock road, shuffle 29 m each way, and come back to the very same
  spot, facing the same way. That's 4 reversals and 536 m for nothing. Move 7 then backs in.
- Moving the Grain train to the Quay lead, locomotive first, does the same in 5 reversals and 945 m.
  So does taking it to the Harbor line, wagons first, in 6.
- Make the Dock road 76 m long, and ask for that move to the Quay lead. Moves 4 and 5 are then 3 m
  each. The crew sets switches 7 and 8 for ramps that the train never enters, though README.md says
  that it "always sets back onto the other branch". At 79 m there's no route at all.

**2. Moving a train by its form can turn it round, and so change which end arrives first.**

- Input: at North Harbor, lay a siding by dragging from column 46, row 5 to the East neck at column
  39, row 11. It's named Track 2. Select the Grain train, and choose Track 2 in its form.
- Right answer: the locomotive still faces right, and arrives first at the Container quay. That's
  what happens if the train is dragged there, or if the same siding was laid from its other end.
  README.md offers the form in place of a drag, and the form has its own "Turn around".
- The train now faces left, with no message, and the card says "The wagons arrive first, led by
  Tank 5". Only the drawing gives it away.

### For the owner to decide

- **Should a train be allowed to run through a track and back in?** README.md rules it out as
  gaining nothing, but it changes which end arrives first, and Deliver asks for the wagons first.
  With the Dock road at 79 m, bug 1's Deliver has no route, though the East neck has room for the
  train to stop and push its wagons back. The cure for bug 1 depends on this.
- **A track's real length can be refused though its vehicles would fit.** Entering 134 m for Siding 2
  gives "The vehicles wouldn't fit on that track", and it holds only the 69 m Grain train. The train
  has to be moved along first, and the page doesn't say so. Should it shift, as a longer cut does?
- **Removing a track removes what's parked on it, without a word.** Remove Siding 2, and the Grain
  train is gone and the card is for the Harbor pilot. Undo brings it back, until a reload.
- **A Deliver that only uncouples gives no warning of a shut-in locomotive.** Deliver the Grain
  train's wagons to Siding 2, where it stands, and the locomotive is left behind them at the buffer
  stop.
- **The advice doesn't say when it has run out of search.** In a ladder yard of 206 tracks and 132
  cuts, a Move that one cut on the quay blocks gets no remedy. At 141 tracks it names that cut.
- **Undo after New or Open keeps the other yard's view.** After "Empty yard", only a corner of North
  Harbor shows. After a file that's drawn further off, the schematic is blank, as if the yard were
  lost, until you zoom to fit it.
