// The picture's measurements, in the units of its viewBox. A larger y is lower down.
import ../rules/tree { Fork }

pub const width = 800.0
pub const height = 830.0
pub const middle: F64 = width / 2.0
pub const ground = 720.0

const lane_width = 108.0

pub data Point { x: F64, y: F64 }

pub fn Point.moved(self, right: F64, down: F64) -> Point { Point { x: @x + right, y: @y + down } }

pub fn Point.toward(self, other: Point, share: F64) -> Point {
  Point { x: mix(@x, other.x, share), y: mix(@y, other.y, share) }
}

// The point as it's written in a path or a transform.
pub fn Point.svg(self) -> Text { "{@x.round_to(1)} {@y.round_to(1)}" }

pub fn mix(from: F64, to: F64, share: F64) -> F64 { from + (to - from) * share }

// Where a fork would be with no weight on the tree.
pub fn unloaded(fork: Fork) -> Point {
  Point { x: middle + F64(fork.lane) * lane_width, y: ground - F64(fork.height) }
}

// Where a limb leaves the trunk.
pub fn crotch(limb: Fork) -> Point { Point { x: middle, y: unloaded(limb).y + 95.0 } }

// The outline of a bough that reaches outward and then upward, and narrows as it goes.
pub fn bough(from: Point, to: Point, base: F64, tip: F64) -> Text {
  // A bough that goes straight up gets a bend too, so that it doesn't look like a pole.
  lean = if from.x == to.x { 6.0 } else { 0.0 }
  bend = Point { x: mix(from.x, to.x, 0.62) + lean, y: mix(from.y, to.y, 0.28) }
  (from_left, from_right) = edges(from, from, bend, base)
  (bend_left, bend_right) = edges(bend, from, to, (base + tip) / 2.0)
  (to_left, to_right) = edges(to, bend, to, tip)
  "M {from_left.svg()} Q {bend_left.svg()} {to_left.svg()} "
    + "L {to_right.svg()} Q {bend_right.svg()} {from_right.svg()} Z"
}

// The two points on either side of `center`, across a line from `tail` to `head`.
fn edges(center: Point, tail: Point, head: Point, thickness: F64) -> (Point, Point) {
  angle = (head.y - tail.y).atan2(head.x - tail.x)
  (right, down) = (angle.sin() * thickness / 2.0, -angle.cos() * thickness / 2.0)
  (center.moved(right, down), center.moved(-right, -down))
}

// A number from -1 to 1 that looks random, but is always the same for the same two numbers.
pub fn scatter(item: Int, purpose: Int) -> F64 {
  (F64(item * 37 + purpose * 101).sin() * 4375.85).floor_mod(2.0) - 1.0
}
