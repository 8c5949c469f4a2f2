import /site/src/drawing/layout { Layout }
import /site/src/drawing/stock
import /site/src/model/vector { Vector }
import /site/src/model/yard { Yard }
import ./dispatch { Errand }
import ./random_yards { all_wagons, passing_yard, stocked_yard, train }
import ./search { Goal }

// Where each vehicle is drawn, in order of number. The train is on the leg, if there is one.
fn picture(yard: Yard, layout: Layout, on: (Leg, Int)? = none) -> List<(u32, Vector)> {
  var cars = List<stock.Car>()
  for id, cut in yard.cuts {
    if id == train and on is some((leg, tail)) {
      cars += stock.cars_on(
        layout,
        leg.scene.train.vehicles,
        leg.move.path,
        F64(tail),
        leg.move.lead,
      )
    } else {
      cars += stock.parked_cars(yard, layout, cut)
    }
  }

  cars.map(car => (car.vehicle.number, car.pose.at)).sorted_by(it => it.0)
}

fn look_alike(a: [(u32, Vector)], b: [(u32, Vector)]) -> Bool {
  a.map(it => it.0) == b.map(it => it.0)
    and List.filled_by(a.size, i => a[i].1.distance_to(b[i].1)).all(gap => gap < 0.001)
}

fn expect_no_jumps(job: Job, layout: Layout) {
  var shown = picture(job.first.yard, layout)
  for leg in legs_of(job) {
    expect look_alike(picture(leg.scene.yard, layout, on: (leg, leg.move.start)), shown)
    shown = picture(leg.scene.yard, layout, on: (leg, leg.move.stop()))
  }

  expect look_alike(picture(job.last.yard, layout), shown)
}

test "no vehicle jumps or vanishes as a job is played, or when it's marked as done" {
  set_time_limit(120s)
  var changes = 0
  for seed in 0..300 {
    yard = passing_yard(seed)
    layout = Layout(yard)
    all = Errand.deliver(all_wagons(yard))
    for errand in yard.cuts.keys().map(id => Errand.fetch(id)) + [all] {
      for track in yard.tracks.keys() {
        :found(job) = dispatch.plan(Scene(yard, train), errand, Goal { track }) else continue
        expect_no_jumps(job, layout)
        changes += legs_of(job).count(leg => leg.ending is :couple | :uncouple)
      }
    }
  }

  expect changes >= 1000
}

test "no vehicle jumps or vanishes as wagons are coupled on" {
  set_time_limit(120s)
  var jobs = 0
  for seed in 0..1000 {
    yard = stocked_yard(seed)
    errand = Errand.couple_on(all_wagons(yard))
    for track in yard.tracks.keys() {
      :found(job) = dispatch.plan(Scene(yard, train), errand, Goal { track }) else continue
      expect_no_jumps(job, Layout(yard))
      expect legs_of(job).last()?.ending == :couple_on
      jobs += 1
    }
  }

  expect jobs >= 300
}
