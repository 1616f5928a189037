// The plain version of rivers.stet, which builds each position by itself and saves no work.

import ./features { River }
import ./geometry { Point, Rect, box_around }
import ./measures { length_of }
import ./plain { Candidate }
import ./plain_course { Course }
import ./plain_framing { fits, is_wholly_in_view }
import ./plain_water { compare_distance, is_beside, is_near }
import ./positions { Position, max_style_penalty }

// These bound the work for one river, however long it or its name is.
const max_stations = 24
const max_pieces = 16

// The name's box, cut into pieces about one and a half times as long as they're high.
data Lettering { width: Int, height: Int, pieces: Int }

// `samples` are points of the river, half a piece apart, with one extra beyond each end of the
// name. `spine` is a smoother copy that lies on top of the river, with its joint i at sample
// 2i + 1. Both run from left to right.
data Stretch { samples: List<Point>, spine: List<Point> }

table Bank | side: Int | penalty: Int {
  upper    | -1        | 0
  lower    | 1         | 30
}

// A spine on top of the river, and the move that takes it to one bank.
data Place { path: List<Point>, shift: Point, penalty: Int }

// `part` is what's in view of the river.
pub fn candidates(river: River, part: River, width: Int, height: Int) -> List<Candidate> {
  places(part, width, height)
    .filter_map(place => place.beside(river, part, height))
    .map(place => place.candidate(height))
}

pub fn framed_candidates(
  river: River,
  part: River,
  width: Int,
  height: Int,
  frame: Rect,
) -> List<Candidate> {
  fitting = candidates(river, part, width, height).filter(it => is_in(it, frame))
  may_slide = is_wholly_in_view(river, frame) or length_of(part.course) >= F64(width) / 2.0
  if not (fitting.is_empty() and may_slide) { return fitting }
  places(part, width, height).filter_map(place => {
    for version in [place.beside(river, part, height) else place, place] {
      slid = version.slid_into(frame, height)
      if is_in(slid.candidate(height), frame) and is_beside(slid.spine(), river, height) {
        return slid.candidate(height)
      }
    }

    none
  })
}

fn is_in(candidate: Candidate, frame: Rect) -> Bool {
  candidate.position.boxes.all(box => fits(box, frame))
}

// Returns the positions as they're first laid, whether or not they're beside the river.
pub fn unchecked_candidates(part: River, width: Int, height: Int) -> List<Candidate> {
  places(part, width, height).map(place => place.candidate(height))
}

fn Place.spine(self) -> List<Point> { @path.map(point => point.plus(@shift)) }

fn Place.candidate(self, height: Int) -> Candidate {
  spine = @spine()
  boxes =
    List.filled_by(spine.size - 1, i => box_around(spine[i], spine[i + 1], height.ceil_div(2)))
  Candidate { position: Position { boxes, spine }, penalty: min(@penalty, max_style_penalty) }
}

// A tangled river has many banks to choose from, so the order of the search matters.
fn Place.beside(self, river: River, part: River, height: Int) -> Place? {
  if is_beside(@spine(), river, height) { return self }

  clearance = river.half_width + height.ceil_div(2) + height.ceil_div(6)
  first = max(@shift.x.abs(), @shift.y.abs())
  var size = first, wet = -1, dry: Int? = none
  loop {
    shift = Point { x: 0, y: 0 }.toward(@shift, size, first)
    moved = Place { path: @path, shift, penalty: @penalty + max(100 * (size - first) / height, 0) }
    if dry == size {
      return if is_near(moved.spine(), part, height) { moved } else { none }
    }

    if compare_distance(moved.spine(), river.course, 2 * clearance) < 0 {
      wet = size
    } else {
      dry = size
    }

    size = match dry {
      some(far) => max((wet + far) / 2, wet + 1)
      none => 2 * wet
    }
  }
}

// A frame's edge may be any Int, so nothing is subtracted from one that's out of reach.
fn Place.slid_into(self, frame: Rect, height: Int) -> Place {
  var right = 0, left = 0, down = 0, up = 0
  for box in @candidate(height).position.boxes {
    right = max(right, max(frame.left, box.left) - box.left)
    left = max(left, box.right - min(frame.right, box.right))
    down = max(down, max(frame.top, box.top) - box.top)
    up = max(up, box.bottom - min(frame.bottom, box.bottom))
  }

  Place { ..self, shift: @shift.plus(Point { x: right - left, y: down - up }) }
}

fn places(river: River, width: Int, height: Int) -> List<Place> {
  lettering = Lettering { width, height, pieces: min((2 * width).ceil_div(3 * height), max_pieces) }
  course = Course.new(river.course, detail: height)
  reach = river.half_width + height.ceil_div(2)

  var proposed = List<Place>()
  for start in stations(course.length() - width, height) {
    stretch = Stretch.new(course, start, lettering)
    off_center = (2 * start + min(width, course.length()) - course.length()).abs()
    penalty = stretch.awkwardness(height) + 40 * off_center / max(course.length(), 1)
    for bank in Bank.all {
      shift = stretch.shift_to(bank, reach, margin: height.ceil_div(6))
      proposed.push(Place { path: stretch.spine, shift, penalty: penalty + bank.penalty })
    }
  }

  proposed
}

// Returns the distances along the river at which the name could start. `slack` is how much longer
// the river is than its name.
fn stations(slack: Int, height: Int) -> List<Int> {
  if slack <= 0 { return [0] }
  count = min(slack / height + 1, max_stations)
  List.filled_by(count, i => slack * (2 * i + 1) / (2 * count))
}

// The spine is straight where the river is too short or too winding for a name to follow.
fn Stretch.new(course: Course, start: Int, lettering: Lettering) -> Stretch {
  span = min(lettering.width, course.length())
  intervals = 2 * lettering.pieces
  var samples = List.filled_by(intervals + 3, k => {
    course.point_at((start + span * (k - 1) / intervals).clamp(0, course.length()))
  })

  piece_length = lettering.width.ceil_div(lettering.pieces)
  curve = if span == lettering.width { curved_steps(samples, piece_length) } else { none }
  steps = curve else straight_steps(samples, piece_length)

  var path: List<Point> = [Point { x: 0, y: 0 }]
  for i, step in steps { path.push(path[i].plus(step)) }
  middle = path[lettering.pieces / 2].toward(path[(lettering.pieces + 1) / 2], 1, 2)
  shift = samples[lettering.pieces + 1].minus(middle)
  var spine = path.map(point => point.plus(shift))

  // An upright name reads from the bottom to the top.
  heading = chord(spine)
  if heading.x < 0 or (heading.x == 0 and heading.y > 0) {
    samples.reverse()
    spine.reverse()
  }

  Stretch { samples, spine }
}

// Returns a vector for each piece, or none if the bends would make the name hard to read. Each
// takes its direction from a little more of the river than it covers, which evens out ripples.
fn curved_steps(samples: [Point], piece_length: Int) -> List<Point>? {
  var steps = List<Point>(), heading = Point { x: 0, y: 0 }
  for k in 0..samples.size - 4 by 2 {
    direction = samples[k + 4].minus(samples[k])
    if direction.length() == 0 { return none }
    step = direction.with_length(piece_length)
    if steps.last() is some(previous) and not is_gentle_turn(previous, step) { return none }
    steps.push(step)
    heading = heading.plus(step)
  }

  if steps.all(step => is_gentle_turn(heading, step)) { steps } else { none }
}

fn straight_steps(samples: [Point], piece_length: Int) -> List<Point> {
  direction = if chord(samples).length() == 0 { Point { x: 1, y: 0 } } else { chord(samples) }
  List.filled(samples.size / 2 - 1, direction.with_length(piece_length))
}

// A gentle turn is less than about 37 degrees.
fn is_gentle_turn(from: Point, to: Point) -> Bool { 4 * from.cross(to).abs() < 3 * from.dot(to) }

fn chord(path: [Point]) -> Point { path[path.size - 1].minus(path[0]) }

// Returns how far the spine has to move toward a bank for each piece to be `clearance` away from
// its part of the river. A piece that slants needs a longer move to get as clear. `length_of`
// measures in 1024ths.
fn Stretch.lift(self, bank: Bank, clearance: Int, length_of: fn(Point) -> Int) -> Int {
  heading = chord(@spine)
  var needed = clearance
  for i in 0..@spine.size - 1 {
    step = @spine[i + 1].minus(@spine[i])

    // Inside a bend, the move carries the name's ends past its own stretch of the river.
    first = if i == 0 { 0 } else { 2 * i + 1 }
    end = if i == @spine.size - 2 { @samples.size } else { 2 * i + 4 }
    for sample in @samples[first..end] {
      shortfall =
        clearance * length_of(step) + 1024 * bank.side * step.cross(sample.minus(@spine[i]))
      needed =
        max(needed, Int(i128(shortfall) * length_of(heading) / heading.dot(step) / 1024 / 1024))
    }
  }

  needed
}

fn whole_length(step: Point) -> Int { 1024 * step.length() }

fn ample_length(step: Point) -> Int {
  square = (1024 * step.x).pow(2) + (1024 * step.y).pow(2)
  square.isqrt() + Int(square.isqrt().pow(2) < square)
}

fn Stretch.shift_to(self, bank: Bank, reach: Int, margin: Int) -> Point {
  heading = chord(@spine)
  outward = Point { x: -heading.y * bank.side, y: heading.x * bank.side }
  lift = max(@lift(bank, reach + margin, whole_length), @lift(bank, reach, ample_length) + 1)
  outward.with_length(lift)
}

// A name looks best where it's level and straight, and hugs the river.
fn Stretch.awkwardness(self, height: Int) -> Int {
  heading = chord(@spine)
  var penalty = 50 * heading.y.abs() / heading.length()
  for i in 2..@spine.size {
    before = @spine[i - 1].minus(@spine[i - 2])
    after = @spine[i].minus(@spine[i - 1])
    penalty += 40 * before.cross(after).abs() / before.dot(after)
  }

  penalty + 100 * (@lift(:upper, 0, whole_length) + @lift(:lower, 0, whole_length)) / height
}
