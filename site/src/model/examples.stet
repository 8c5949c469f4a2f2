// The yards that come with the page.
import ./sketch { Sketch }
import ./track { Name }
import ./yard { Yard }

pub table Example | title: Name    | summary: Str {
  harbor          | "North Harbor" | "Two quays and a turning triangle"
  oil_terminal    | "Oil Terminal" | "A balloon loop that turns a train"
  cliff           | "Cliff Wharf"  | "A zigzag with short headshunts"
}

pub fn Example.yard(self) -> Yard {
  var sketch = Sketch(@title)
  {
    match self {
      :harbor => draw_harbor(edit sketch)
      :oil_terminal => draw_oil_terminal(edit sketch)
      :cliff => draw_cliff(edit sketch)
    }
  } catch _ {
    panic("an example breaks the rules of a yard")
  }

  sketch.yard
}

fn draw_harbor(edit sketch: Sketch) {
  sketch.track("West neck", (0, 11), (9, 11), 100)
  sketch.track("Harbor line", (9, 11), (22, 11), 150)
  sketch.track("Ladder", (9, 11), (13, 7), 50)
  sketch.track("Siding 1", (13, 7), (24, 7), 120)
  sketch.track("Siding 2", (13, 7), (25, 3), 140)
  sketch.track("Middle road", (22, 11), (32, 11), 100)
  sketch.track("West curve", (22, 11), (27, 6), 75)
  sketch.track("East curve", (27, 6), (32, 11), 75)
  sketch.track("Turning spur", (27, 6), (27, 0), 60)
  sketch.track("Gate", (32, 11), (37, 11), 50)
  sketch.track("East neck", (37, 11), (46, 11), 100)
  sketch.track("Quay lead", (23, 17), (37, 11), 160)
  sketch.track("Dock road", (17, 17), (23, 17), 50)
  sketch.track("East ramp", (23, 17), (30, 23), 90)
  sketch.track("Container quay", (30, 23), (43, 23), 110)
  sketch.track("Cold store", (5, 17), (17, 17), 120)
  sketch.track("West ramp", (11, 23), (17, 17), 70)
  sketch.track("Grain quay", (0, 23), (11, 23), 95)

  sketch.cut("Grain train", [:locomotive, :hopper, :hopper, :van, :tank], "Siding 2", 66)
  sketch.cut("Harbor pilot", [:locomotive, :flat, :van], "Siding 1", 35, faces_forward: false)
  sketch.cut("Empty tanks", [:tank, :tank], "Siding 1", 92)
  sketch.cut("Fish vans", [:van, :van, :van], "Cold store", 25)
  sketch.cut("Spare flat", [:flat], "East neck", 80)
}

fn draw_oil_terminal(edit sketch: Sketch) {
  sketch.track("Arrival road", (0, 3), (16, 7), 180)
  sketch.track("Wagon works", (3, 7), (16, 7), 130)
  sketch.track("Throat", (16, 7), (21, 7), 50)
  sketch.track("Jetty road", (14, 13), (21, 7), 90)
  sketch.track("Oil quay", (1, 13), (14, 13), 120)
  sketch.track("Loop neck", (21, 7), (28, 7), 50)
  sketch.track("Loop north", (28, 7), (35, 3), 90)
  sketch.track("Loop south", (28, 7), (35, 11), 90)
  sketch.track("Loading rack", (35, 3), (35, 11), 130)

  sketch.cut("Fuel train", [:locomotive, :van, :tank, :tank, :tank, :tank], "Arrival road", 20)
  sketch.cut("For repair", [:tank, :hopper], "Wagon works", 5)
}

fn draw_cliff(edit sketch: Sketch) {
  sketch.track("Quarry", (8, 0), (28, 0), 200)
  sketch.track("Top neck", (28, 0), (37, 0), 90)
  sketch.track("Upper incline", (9, 5), (28, 0), 210)
  sketch.track("Middle neck", (1, 5), (9, 5), 80)
  sketch.track("Lower incline", (9, 5), (28, 11), 210)
  sketch.track("Bottom neck", (28, 11), (39, 11), 110)
  sketch.track("Ramp", (21, 16), (28, 11), 80)
  sketch.track("Stone quay", (10, 16), (21, 16), 100)

  sketch.cut("Stone train", [:locomotive, :hopper, :hopper, :hopper], "Quarry", 70)
  sketch.cut("Loaded hoppers", [:hopper, :hopper, :hopper], "Quarry", 3)
  sketch.cut("Tool vans", [:van, :van], "Bottom neck", 78)
}

test "every example can be built" {
  for example in Example.all {
    expect example.yard().tracks.any((_, track) => track.is_quay)
  }
}
