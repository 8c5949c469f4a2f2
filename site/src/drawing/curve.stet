// The line that a track is drawn along. Positions on it are fractions of its length.
import /site/src/model/vector { Vector }

// A grid square is this many units of the SVG.
pub const square = 20.0
const bend_pieces = 20

pub data Pose { at: Vector, heading: Vector }

pub fn coordinates(at: Vector) -> Text {
  "{(at.x * square).round_to(1) + 0.0} {(at.y * square).round_to(1) + 0.0}"
}

pub fn Pose.transform(self) -> Text {
  "translate({coordinates(@at)}) rotate({@heading.y.atan2(@heading.x).to_degrees().to_fixed(1)})"
}

// The place that's this far to the right of the pose.
pub fn Pose.beside(self, distance: F64) -> Vector {
  @at.plus(Vector { x: -@heading.y, y: @heading.x }.times(distance))
}

// Whether a pose's left is up the screen. One that points straight down counts too.
pub fn Pose.is_upright(self) -> Bool { @heading.x + 0.01 * @heading.y > 0.0 }

data Piece { from: Vector, heading: Vector, length: F64, begins: F64 }

fn Piece.after(self, distance: F64) -> Vector { @from.plus(@heading.times(distance)) }

pub type Curve { pieces: List<Piece>, pub readonly length: F64 }

pub fn Curve.through(corners: [Vector]) -> Curve {
  var pieces = List<Piece>(), length = 0.0
  for i in 1..corners.size {
    step = corners[i].minus(corners[i - 1])
    pieces.push(Piece {
      from: corners[i - 1],
      heading: step.unit(),
      length: step.length(),
      begins: length,
    })

    length += step.length()
  }

  Curve { pieces, length }
}

// A curve that leaves each end by its heading, runs straight for the given distance, and bends
// smoothly in between.
pub fn Curve.between(start: Pose, start_run: F64, end: Pose, end_run: F64) -> Curve {
  chord = end.at.minus(start.at).unit()
  if chord.dot(start.heading) > 0.99999 and chord.dot(end.heading) < -0.99999 {
    return Curve.through([start.at, end.at])
  }

  a = start.at.plus(start.heading.times(start_run))
  d = end.at.plus(end.heading.times(end_run))
  pull = a.distance_to(d) * if start.heading.dot(end.heading) > 0.5 { 0.67 } else { 0.4 }
  (b, c) = (a.plus(start.heading.times(pull)), d.plus(end.heading.times(pull)))

  var corners = List<Vector>()
  if start_run > 0.0 { corners.push(start.at) }
  for n in 0..=bend_pieces { corners.push(bezier(a, b, c, d, F64(n) / F64(bend_pieces))) }
  if end_run > 0.0 { corners.push(end.at) }
  Curve.through(corners)
}

fn bezier(a: Vector, b: Vector, c: Vector, d: Vector, t: F64) -> Vector {
  s = 1.0 - t
  inner = b.times(3.0 * s * s * t).plus(c.times(3.0 * s * t * t))
  a.times(s * s * s).plus(inner).plus(d.times(t * t * t))
}

pub fn Curve.pose(self, fraction: F64) -> Pose {
  distance = fraction * @length
  piece = @pieces.last_where(it => it.begins <= distance) else @pieces[0]
  Pose { at: piece.after(distance - piece.begins), heading: piece.heading }
}

// The corners from one position to another, which may be an earlier one.
pub fn Curve.part(self, from: F64, to: F64) -> List<Vector> {
  if to < from { return @part(to, from).reversed() }
  var corners: List<Vector> = [@pose(from).at]
  for piece in @pieces {
    if from * @length < piece.begins < to * @length { corners.push(piece.from) }
  }

  corners + [@pose(to).at]
}

pub fn svg_path(corners: [Vector]) -> Text { "M{corners.map(coordinates).join("L")}" }

pub data Nearest { fraction: F64, distance: F64 }

pub fn Curve.nearest(self, target: Vector) -> Nearest {
  var best = Nearest { fraction: 0.0, distance: F64.infinity() }
  for piece in @pieces {
    along = target.minus(piece.from).dot(piece.heading).clamp(0.0, piece.length)
    distance = piece.after(along).distance_to(target)
    if distance < best.distance {
      best = Nearest { fraction: (piece.begins + along) / @length, distance }
    }
  }

  best
}

// The middle and the length of the longest straight, if that's long enough to put things beside.
pub fn Curve.straight(self) -> (Pose, F64)? {
  piece = try @pieces.max_by(it => it.length)
  if piece.length < 3.0 { return none }
  (Pose { at: piece.after(piece.length / 2.0), heading: piece.heading }, piece.length)
}
