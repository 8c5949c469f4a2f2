# Reviews

## 2027-01-08, at 8c867ef

I read the code and its claims, and drove the page in Chromium, with a mouse and by touch. I found
four bugs, none of them in a route or a card's settings.

- A crew of my own drove 1,347 cards a meter at a time, in 509 random yards. 127 of them coupled on,
  and 10 had a run-round. None hit a wagon or passed a switch that was blocked or set against it.
  Each ended in the yard that marking it as done gave, and one Undo took it back. No name covered a
  parked vehicle, at 390 or 1300 pixels wide. I didn't check that those jobs were the best.
- These were right: coupling on at the edge of its room and at 40 and 41 vehicles, tracks of 1 and
  9,999 m, mistyped lengths, dragging wagons into order, a full storage, the printed layout, Undo
  after Open, and files that were empty, cut short, doubled or began with a byte order mark.

### Bugs, worst first

**1. After a reload, a job that's done comes back as a card for other wagons.**

- Input: at North Harbor, deliver the Harbor pilot's last wagon to the Cold store, coupling on. Mark
  it as done, and reload.
- Right answer: "That job is done." README.md says that the page says so "until you ask again or
  change the yard", and the foreman has done neither.
- The page gives a new card with the very same title, "Harbor pilot: deliver 1 wagon to Cold store".
  It tells the crew to uncouple between Locomotive 6 and Flat 7, which nobody asked for, and can be
  printed and marked as done. A plain Deliver of one wagon does the same, in a second tab too.
- Likewise, fetch the Fish vans to the Quay lead with the Grain train, mark it as done, and reload.
  The page says "No route to Quay lead", where the train is now standing.

**2. Open takes a file that isn't a yard, and drops what it doesn't recognize without a word.**

- Input: open a file that holds `{"name":"my-app","version":"1.0.0"}`, as a package.json would. Or
  open a saved yard that's been wrapped as `{"name":"backup","yard":…}`.
- Right answer: "That file isn't a yard that was saved from this page", as for other such files, and
  no change to the yard.
- The page opens it as an empty yard, and saves that over the browser's. If the foreman's own yard
  is on show, it first asks the usual "Replace …?". Undo brings the old one back, until a reload.
- A slip in a file that's mended by hand, as README.md suggests, gives a wrong card in the same way.
  North Harbor with `"clearance":10` has no route for the Grain train to the Container quay. With
  `"Clearance":10` it opens with no warning, and gives the 977 m card for a clearance of 5 m. With
  `"cut"` for `"cuts"`, it opens with every vehicle gone.

**3. On a phone, tapping a track's name can choose a different track.**

- Input: at North Harbor, in a window 390 pixels wide, tap the middle of the words "Quay lead".
- Right answer: the destination is the Quay lead. Tapping "West neck" or "Harbor line" chooses that
  track, and a name should never choose another.
- The page gives the card "Grain train to East ramp". Tapping "Siding 1" chooses Siding 2, and says
  "The train is standing at its destination." Seven more of the 15 names on show do nothing, such as
  "Cold store" and "East neck", so the last card stays up.

**4. The card swaps the words of a name that's written from right to left.**

- Input: at North Harbor, rename the West neck to `רציף צפוני`, and read the first step of the card.
- Right answer: the name as it was typed, which is how the schematic shows it. The crew goes by names.
- "Stop on …" has the two words in the opposite order. A switch's setting shows such a name rightly.

### For the owner to decide

README.md allows each of these.

- **After coupling, a train may change direction with no clearance from the switch.** Make a Siding
  and a Quay the branches of a switch, and a Neck its toe, each 100 m long. Park a 12 m locomotive
  on the Siding, and two vans 12 m along the Neck, and fetch them to the Quay. The locomotive stops
  0 m past the switch, and the card has the switch changed there and sends it back down the other
  branch, as "0 reversals". With the vans a meter nearer, it first draws 5 m clear. SPEC.md has a
  train reverse only where it's clear of the switch. Should that need the clearance here too?
- **A yard of 50 tracks can be too much for the search,** though the ticket for Deliver asked for an
  answer within a second. Join two lines by 16 crossovers that face each way in turn, each 15 m long
  with 15 m between them, and deliver 39 vans from the start of one line to the end of the other.
  Under `stet run`, the page froze for 3 s and then said that a route may exist. At 20 m it answered
  in 2.3 s. A ladder yard of 50 tracks took 0.1 s. Is such a yard likely enough to matter?
- **Coupling on counts the whole train toward the 40 vehicles.** A locomotive with 20 vans can't
  leave one of them with a cut of 20, though that would make only 21. The page says why.
- **A route's flag can hide a parked vehicle.** When the Harbor pilot couples on at the Cold store,
  "2 Reverse" covers the Grain train's locomotive, in a window 1300 pixels wide.
