// Proposes positions that follow a river, on both banks at places along its course.
//
// The name is printed along a spine of short straight pieces, each of which reserves an upright
// box. So a river's name is scored just as a town's is, and only has more boxes.

import ./course { Course, traced_length }
import ./features { River, Side }
import ./framing { View }
import ./geometry { Point, Rect }
import ./lifts { lifts }
import ./positions { max_pieces, max_positions, max_style_penalty }
import ./rules { has_steps_of, is_beside_river }
import ./sketches { Sketch, keeps_steps }
import ./spines { PieceCount, Spines }
import ./water { Water }

// This bounds the work for one river, however long it is.
const max_stations = max_positions / 2

const origin = Point { x: 0, y: 0 }

// The name's box, cut into pieces about one and a half times as long as they're high. It's laid
// along one stretch of the river after another, and the arrays describe the latest.
//
// `samples` are points of the river, half a piece apart, with one extra beyond each end of the
// name. `spine` is a smoother copy that lies on top of the river, with its joint i at sample
// 2i + 1. Both run from left to right.
type Lettering {
  width: Side,
  height: Side,
  pieces: PieceCount,
  samples: [Point; 2 * max_pieces + 3] = [origin; 2 * max_pieces + 3],
  spine: [Point; max_pieces + 1] = [origin; max_pieces + 1],
}

const lower_bank_penalty = 30

// The name follows what's in view of the river, but has to be clear of all of it.
// With a frame, only the positions that are inside it are kept, and if none is, they may slide in.
pub fn candidates(river: River, view: View, width: Side, height: Side, frame: Rect?) -> Spines {
  claim result.serve(river, width, height, frame)
  claim if frame is none { result.count() > 0 }

  pieces = min((2 * width).ceil_div(3 * height), max_pieces)
  sketches = lay_along(if view is :part(part) { part } else { river }, width, height, pieces)
  water = Water.new(river)
  in_view = if view is :part(part) { Water.new(part) } else { none }
  positions = sketches.map(sketch => beside(sketch, water, in_view, height))
  var spines = Spines.new(pieces, height, capacity: u8(sketches.size))
  for position in positions {
    if position is some(sketch) { offer(edit spines, sketch, frame) }
  }

  if spines.count() > 0 { return spines }
  page = frame else panic("without a frame, a name can always be moved to the bank")

  // A river that only dips into the page has too little in view to slide along.
  if view is :part(part) and 2.0 * traced_length(part.course) < F64(width) { return spines }

  // A slide may take a name clear of whatever it was moved to avoid, so that's tried as it was laid
  // too.
  for index, laid in sketches {
    slid = positions[index]?.slid_into(page, water, height) else laid.slid_into(page, water, height)
    if slid is some(sketch) { offer(edit spines, sketch, frame) }
  }

  spines
}

fn offer(edit spines: Spines, sketch: Sketch, frame: Rect?) {
  spines.offer(sketch.spine, u16(min(sketch.penalty, max_style_penalty)), frame)
}

// Returns none if getting clear of the river takes the name away from the part that's in view.
// `in_view` is none if that's all of it.
fn beside(sketch: Sketch, water: Water, in_view: Water?, height: Side) -> Sketch? {
  claim if result is some(position) {
    keeps_steps(position.spine, sketch.spine)
      and is_beside_river(position.spine, water.river, height)
  }

  if water.is_beside(sketch.spine, height) { return sketch }
  moved = sketch.moved_to_the_bank(water, height)
  if in_view is some(part) and not part.is_near(moved.spine, height) { return none }
  if water.is_beside(moved.spine, height) { moved } else { none }
}

// Returns a sketch on each bank at each station. It only allows for its own stretch of the river.
fn lay_along(river: River, width: Side, height: Side, pieces: PieceCount) -> List<Sketch> {
  claim every sketch in result { has_steps_of(sketch.spine, width.ceil_div(pieces)) }

  course = Course.new(river.course, detail: height)

  // The stations are spread over the slack, which is how much longer the river is than its name.
  slack = max(course.length() - width, 0)
  stations = min(slack / height + 1, max_stations)

  var lettering = Lettering { width, height, pieces }
  var sketches = List<Sketch>()
  for station in 0..stations {
    start = slack * (2 * station + 1) / (2 * stations)
    lettering.follow(course, start)
    spine = lettering.spine[..pieces + 1]
    heading = chord(spine)
    (upper, lower) = lifts(spine, lettering.samples[..2 * pieces + 3], river.half_width, height)

    // A name looks best where it's level and straight, hugs the river, and is near its middle.
    off_center = (2 * start + min(width, course.length()) - course.length()).abs()
    penalty = crookedness(spine)
      + 100 * (upper.bare + lower.bare) / height
      + 40 * off_center / max(course.length(), 1)

    up = Point { x: heading.y, y: -heading.x }.with_length(upper.clear)
    down = Point { x: -heading.y, y: heading.x }.with_length(lower.clear)
    sketches.push(Sketch.new(spine, up, penalty))
    sketches.push(Sketch.new(spine, down, penalty + lower_bank_penalty))
  }

  sketches
}

// Lays the name on the river, from `start` along its course. The spine is straight where the river
// is too short or too winding for a name to follow.
fn Lettering.follow(edit self, course: Course, start: Int) {
  claim @width == old @width and @pieces == old @pieces
  claim has_steps_of(@spine[..@pieces + 1], @width.ceil_div(@pieces))

  edit samples = @samples[..2 * @pieces + 3]
  edit spine = @spine[..@pieces + 1]
  span = min(@width, course.length())
  course.sample(
    edit samples,
    k => (start + span * (k - 1) / (2 * @pieces)).clamp(0, course.length()),
  )

  piece_length = @width.ceil_div(@pieces)
  if span < @width or not curve(edit spine, samples, piece_length) {
    direction = if chord(samples) == origin { Point { x: 1, y: 0 } } else { chord(samples) }
    draw_straight(edit spine, direction, piece_length)
  }

  middle = spine[@pieces / 2].toward(spine[(@pieces + 1) / 2], 1, 2)
  move(edit spine, samples[@pieces + 1].minus(middle))

  // An upright name reads from the bottom to the top.
  heading = chord(spine)
  if heading.x < 0 or (heading.x == 0 and heading.y > 0) {
    samples.reverse()
    turn_around(edit spine)
  }
}

inline fn draw_straight(edit spine: [Point], direction: Point, piece_length: Side) {
  claim has_steps_of(spine, piece_length)

  step = direction.with_length(piece_length)
  for i, edit joint in spine { joint = Point { x: i * step.x, y: i * step.y } }
}

inline fn move(edit spine: [Point], shift: Point) {
  claim every length: Int {
    if has_steps_of(old spine, length) { has_steps_of(spine, length) }
  }

  for edit joint in spine { joint = joint.plus(shift) }
}

inline fn turn_around(edit spine: [Point]) {
  claim every length: Int {
    if has_steps_of(old spine, length) { has_steps_of(spine, length) }
  }

  spine.reverse()
}

// Draws a spine from the origin, or returns false if its bends would make the name hard to read.
// Each piece takes its direction from a little more of the river than it covers, which evens out
// ripples.
fn curve(edit spine: [Point], samples: [Point], piece_length: Side) -> Bool {
  claim if result { has_steps_of(spine, piece_length) }

  spine[0] = origin
  var previous = origin
  for i in 0..spine.size - 1 {
    direction = samples[2 * i + 4].minus(samples[2 * i])
    if direction == origin { return false }
    step = direction.with_length(piece_length)
    if i > 0 and not is_gentle_turn(previous, step) { return false }
    spine[i + 1] = spine[i].plus(step)
    previous = step
  }

  heading = chord(spine)
  for i in 1..spine.size {
    if not is_gentle_turn(heading, spine[i].minus(spine[i - 1])) { return false }
  }

  true
}

// A gentle turn is less than about 37 degrees.
fn is_gentle_turn(from: Point, to: Point) -> Bool { 4 * from.cross(to).abs() < 3 * from.dot(to) }

fn chord(path: [Point]) -> Point { path[path.size - 1].minus(path[0]) }

// Returns the penalty for a spine's slope and its bends.
fn crookedness(spine: [Point]) -> Int {
  heading = chord(spine)
  var penalty = 50 * heading.y.abs() / heading.length()
  for i in 2..spine.size {
    before = spine[i - 1].minus(spine[i - 2])
    after = spine[i].minus(spine[i - 1])
    penalty += 40 * before.cross(after).abs() / before.dot(after)
  }

  penalty
}
