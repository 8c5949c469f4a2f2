// Has a crew drive a train by its card alone, a meter at a time. They never see the route. A switch
// stays as they last set it, which is how the ones that are under the train at a reversal are left.
import /site/src/drawing/drawn_sides
import /site/src/model/cut { Cut, CutId, Vehicle }
import /site/src/model/track { PointId, TrackId }
import /site/src/model/yard { Yard }
import ./card { Card, Step }
import ./crawl { Meter, is_fouling, is_taken, next_meters, point_ahead, turn }
import ./dispatch { Errand }
import ./job { Job }
import ./job_card { Coupling, JobCard }
import ./move { End }
import ./random_yards { looped_yard, passing_yard, stocked_yard, train, varied_yard }
import ./scene { Scene }
import ./search { Goal }

// `body` has the meters under the train, from its tail, and `numbers` has the vehicle on each.
// The train isn't yet clear of the meters that it has just come by, which are `behind` it, or
// `ahead` once it faces the other way.
data Crew {
  body: List<Meter>,
  numbers: List<u32>,
  behind: List<Meter> = [],
  ahead: List<Meter> = [],
  is_front_first: Bool = true,
  lies_for: Map<PointId, TrackId> = Map(),
  has_left: List<(List<Meter>, List<u32>)> = [],
}

fn Crew.new(cut: Cut) -> Crew {
  numbers = cut.vehicles.flat_map(it => List.filled(it.length, it.number)).reversed()
  body = List.filled_by(numbers.size, n => Meter { track: cut.track, at: cut.offset + n, step: 1 })
  Crew { body: if cut.faces_forward { body } else { turn(body) }, numbers }
}

fn Crew.face(edit self, is_front_first: Bool) {
  if is_front_first == @is_front_first { return }
  (@behind, @body, @ahead) = (turn(@ahead), turn(@body), turn(@behind))
  @numbers.reverse()
  @is_front_first = is_front_first
}

// Where each of the train's vehicles stands and how it's turned, whichever end is leading.
fn Crew.spot(self) -> (List<Meter>, List<u32>) {
  if @is_front_first { (@body, @numbers) } else { (turn(@body), @numbers.reversed()) }
}

// They set the switches as they come to them, and look as far as the clearance beyond the stop.
// If they're to touch a cut, they look at its first meter, which this returns.
fn Crew.follow(edit self, yard: Yard, step: Step) -> ignorable Meter {
  @face(step.direction == "Locomotive first" or step.direction == "Forward")
  var line = @behind + @body, settings = step.settings.reversed()
  touches = step.stop.contains(", touching ")
  for gone in 0..step.distance + if touches { 1 } else { yard.clearance } {
    head = copy line[line.size - 1]
    var ways = next_meters(yard, head)
    if ways.size == 2 {
      switch = point_ahead(yard, head)
      setting = settings.pop() else panic("the card leaves out a switch")
      expect setting.switch == switch
        and setting.is_repeat == switches_on(yard, line).any(it => it.0 == switch)
      @lies_for[switch] = setting.branch
      expect ways.all(
        way => @joins(yard, switch, head, way) or not is_fouling(yard, way, yard.clearance)
      )
      ways.retain(way => @joins(yard, switch, head, way))
    }

    [next] = ways else panic("the train is off the rails")
    expect is_taken(yard, next.track, next.at) == (touches and gone == step.distance)
    expect gone >= @ahead.size or next == @ahead[gone]
    line.push(next)

    // No switch lies against the train, or has been thrown under it.
    under = switches_on(yard, line[line.size - @numbers.size - 1..])
    expect under.all(((point, before, after)) => @joins(yard, point, before, after))
  }

  expect settings.is_empty()
  if step.distance > 0 { @has_left.push(@spot()) }
  tail = @behind.size + step.distance
  @body = line[tail..tail + @numbers.size]
  @behind = line[max(0, tail - yard.clearance)..tail]
  @ahead = []

  // Moves that brought the train back to where it had stood would have been for nothing.
  expect not @has_left.has(@spot())
  line[line.size - 1]
}

fn Crew.joins(self, yard: Yard, switch: PointId, a: Meter, b: Meter) -> Bool {
  (toe, branch) = (yard.points[switch].toe, copy @lies_for.get(switch))
  (toe == a.track and branch == b.track) or (toe == b.track and branch == a.track)
}

// Each switch along a line, with the meters on either side of it.
fn switches_on(yard: Yard, line: [Meter]) -> List<(PointId, Meter, Meter)> {
  var found = List<(PointId, Meter, Meter)>()
  for i in 1..line.size {
    if line[i - 1].track != line[i].track and next_meters(yard, line[i - 1]).size == 2 {
      found.push((point_ahead(yard, line[i - 1]), line[i - 1], line[i]))
    }
  }

  found
}

// The names of the tracks under the train, from its tail.
fn Crew.stands_on(self, yard: Yard) -> Text {
  var tracks = List<TrackId>()
  for meter in @body {
    if tracks.last() != meter.track { tracks.push(meter.track) }
  }

  tracks.map(id => "{yard.tracks[id].name}").join(", ")
}

// The vehicle on each meter of track that has one, leaving out the train's own cut.
fn parked_numbers(yard: Yard) -> Map<(TrackId, Int), u32> {
  var found = Map<(TrackId, Int), u32>()
  for id, cut in yard.cuts {
    if id != train { Crew(cut).mark(edit found) }
  }

  found
}

fn Crew.mark(self, edit numbers: Map<(TrackId, Int), u32>) {
  for i, meter in @body {
    expect not numbers.has((meter.track, meter.at))
    numbers[(meter.track, meter.at)] = @numbers[i]
  }
}

// The numbers of the two vehicles that a coupling's words name.
fn named_in(coupling: Coupling) -> List<u32> {
  coupling.action.words().list().filter_map(word => u32.of(try word.to_int()))
}

// They take the cut that begins at this meter out of the yard, and into the train.
fn Crew.couple(edit self, edit yard: Yard, at: Meter, coupling: Coupling) {
  id = yard.cuts_on(at.track).first_where(it => {
    it != train and yard.cuts[it].offset <= at.at < yard.cuts[it].end_offset()
  }) else panic("there's nothing to couple to")

  var wagons = Crew(yard.cuts[id])
  wagons.face(wagons.body[0].step == at.step)
  expect wagons.body[0] == at
  expect named_in(coupling) == [@numbers[@numbers.size - 1], wagons.numbers[0]]
  @body += wagons.body
  @numbers += wagons.numbers
  @is_front_first = false
  yard.remove_cut(id)
}

// They leave whatever is behind the coupling, out of `stock`, standing where it is.
fn Crew.uncouple(edit self, edit yard: Yard, stock: Map<u32, Vehicle>, coupling: Coupling) {
  @face(true)
  [kept, left] = named_in(coupling) else panic("it should name two vehicles")
  behind = @numbers.find(kept) else panic("that isn't in the train")
  expect @numbers[behind - 1] == left and @body.all(meter => meter.track == @body[0].track)

  var vehicles = List<Vehicle>()
  for number in @numbers[..behind].reversed() {
    if vehicles.last()?.number != number { vehicles.push(stock[number]) }
  }

  (track, offset) = (@body[0].track, min(@body[0].at, @body[behind - 1].at))
  yard.put_cut(CutId(99), Cut {
    name: "Left",
    vehicles,
    track,
    offset,
    faces_forward: @body[0].step > 0,
  })

  @behind = []
  @body.remove_range(0, behind)
  @numbers.remove_range(0, behind)
}

// They do all that the card says. This gives them as they're left, and the vehicle on each meter.
fn work(start: Yard, written: JobCard) -> (Crew, Map<(TrackId, Int), u32>) {
  stock = Map.of(start.cuts.values().flat_map(cut => cut.vehicles), it => (it.number, it))
  var crew = Crew(start.cuts[train]), yard = copy start
  yard.remove_cut(train)
  for part in written.parts {
    var ahead: Meter? = none
    for step in part.route?.steps else [] {
      ahead = crew.follow(yard, step)
      words = step.stop.replace(" and ", ", ")
      expect ["tail", "head", "touching"].any(
        how => words.starts_with("Stop on {crew.stands_on(yard)}, {how} ")
      )
    }

    coupling = part.coupling else continue
    if ahead is some(at) {
      crew.couple(edit yard, at, coupling)
    } else {
      crew.uncouple(edit yard, stock, coupling)
    }

    crew.face(true)
    expect coupling.order[0].kind == :locomotive
    expect coupling.order.flat_map(it => List.filled(it.length, it.number))
      == crew.numbers.reversed()
  }

  var numbers = parked_numbers(yard)
  crew.mark(edit numbers)
  (crew, numbers)
}

// The vehicle on each meter of track that has one.
fn all_numbers(yard: Yard) -> Map<(TrackId, Int), u32> {
  var numbers = parked_numbers(yard)
  Crew(yard.cuts[train]).mark(edit numbers)
  numbers
}

// They work a job's card, and have to leave every vehicle just where the page then parks it.
fn expect_worked(seed: Int, job: Job, written: JobCard) -> ignorable Crew {
  (crew, numbers) = work(job.first.yard, written)
  expect (seed, numbers) == (seed, all_numbers(job.last.yard))
  crew
}

// Each job that an errand has, to any track and with either end first.
fn jobs_for(yard: Yard, errand: Errand) -> List<(Goal, Job)> {
  var found = List<(Goal, Job)>()
  for track in yard.tracks.keys() {
    for lead in End.all {
      goal = Goal { track, lead }
      if dispatch.plan(Scene(yard, train), errand, goal) is :found(job) { found.push((goal, job)) }
    }
  }

  found
}

// They work a Move's card, which this returns, and have to arrive as it says.
fn expect_arrival(seed: Int, goal: Goal, job: Job) -> ignorable Card {
  written = JobCard(job)
  card = written.last_route() else panic("a Move has a route")
  var crew = expect_worked(seed, job, written)
  expect card.steps.all(step => step.stop.contains(", tail "))
  expect crew.body.all(meter => meter.track == goal.track)
  expect crew.is_front_first == (goal.lead == :front)
  expect card.order.flat_map(it => List.filled(it.length, it.number)) == crew.numbers.reversed()

  parked = Crew(job.last.cut())
  crew.face(true)
  expect (crew.body, crew.numbers) == (parked.body, parked.numbers)
  card
}

test "a crew that follows a Move's card arrives as it says, just where the page parks the train" {
  set_time_limit(180s)
  var reversals = 0, repeats = 0, sides_seen = 0
  for seed in 0..8000 {
    yard = varied_yard(seed)
    drawn = drawn_sides.sides_in(yard)
    for (goal, job) in jobs_for(yard, :move) {
      steps = expect_arrival(seed, goal, job).steps
      for setting in steps.flat_map(step => step.settings) {
        side = drawn.get((setting.switch, setting.branch)) else continue
        expect (seed, setting.side) == (seed, side)
        sides_seen += 1
      }

      reversals += steps.size - 1
      repeats += steps.sum(step => step.settings.count(it => it.is_repeat))
    }
  }

  expect reversals >= 2000 and repeats >= 400 and sides_seen >= 10_000
}

// A far longer run found these yards. In each, a card once took the train round the loop, and back
// to a spot that it had already left.
const lapping_seeds: List<Int> = [11_885, 38_324, 89_532, 129_504]

test "on a loop that the train almost fills, a Move's card has no lap that passes for progress" {
  set_time_limit(180s)
  var routes = 0
  for seed in List.filled_by(8000, n => n) + lapping_seeds {
    for (goal, job) in jobs_for(looped_yard(seed), :move) {
      expect_arrival(seed, goal, job)
      routes += 1
    }
  }

  expect routes >= 2000
}

test "a crew that delivers or fetches by the card leaves every vehicle where the page parks it" {
  set_time_limit(240s)
  var jobs = 0, run_rounds = 0, over_switches = 0, across_points = 0
  for seed in 0..6000 {
    yard = if seed % 2 == 0 { varied_yard(seed) } else { passing_yard(seed) }
    errands = yard.cuts.keys().map(id => Errand.fetch(id))
      + List.filled_by(yard.cuts[train].vehicles.size, n => Errand.deliver(n))
    for (goal, job) in errands.flat_map(errand => jobs_for(yard, errand)) {
      written = JobCard(job)
      expect_worked(seed, job, written)
      expect job.last.cut().track == goal.track and job.last.cut().is_train()

      jobs += 1
      if written.parts.size > 3 { run_rounds += 1 }
      if written.parts.any(it => it.coupling is some(c) and c.place.contains("switch")) {
        over_switches += 1
      }

      if job.stages[0].route() is some(route)
          and route.distance() == 0
          and route.last_move().stand > 0 {
        across_points += 1
      }
    }
  }

  expect jobs >= 40_000 and run_rounds >= 500 and over_switches >= 1000 and across_points >= 100
}

test "a crew that couples on by the card leaves the cut that it gives, and moves nothing that was there" {
  set_time_limit(240s)
  var jobs = 0, run_rounds = 0
  for seed in 0..10_000 {
    yard = stocked_yard(seed)
    for wagons in 1..yard.cuts[train].vehicles.size {
      for track in yard.tracks.keys() {
        :found(job) =
          dispatch.plan(Scene(yard, train), :couple_on(wagons), Goal { track }) else continue
        (written, after) = (JobCard(job), job.last.yard)
        expect_worked(seed, job, written)
        parked = all_numbers(after)
        expect parked_numbers(yard).all((meter, number) => parked.get(meter) == number)
        expect after.cut_ids() == yard.cut_ids()
        expect yard.cuts.all((id, cut) => after.cuts[id].name == cut.name)

        // They walk back from the train's rear, along the cut that it has left.
        joined = written.parts.last()?.coupling?.joined else panic("it should give the cut")
        var meter = turn(Crew(job.last.cut()).body[..1])[0]
        for number in joined.order.reversed().flat_map(it => List.filled(it.length, it.number)) {
          meter.at += meter.step
          expect parked.get((track, meter.at)) == number
        }

        jobs += 1
        if written.parts.size > 2 { run_rounds += 1 }
      }
    }
  }

  expect jobs >= 5000 and run_rounds >= 100
}
