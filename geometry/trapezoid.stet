// Trapezoids with a level bottom and top, which are the pieces that regions are cut into.

import random { Rng }
import ./enclosure { x_at }
import ./point { Bounds, Point }

// A trapezoid's left or right side: where an edge meets the two level lines around a strip.
pub data Flank { bottom_x: F64, top_x: F64 }

pub data Trapezoid { bottom: F64, top: F64, left: Flank, right: Flank }

pub fn Trapezoid.of(box: Bounds) -> Trapezoid {
  Trapezoid { bottom: box.bottom, top: box.top, left: upright(box.left), right: upright(box.right) }
}

pub fn Trapezoid.bounds(self) -> Bounds {
  Bounds {
    left: min(@left.bottom_x, @left.top_x),
    bottom: @bottom,
    right: max(@right.bottom_x, @right.top_x),
    top: @top,
  }
}

pub fn Trapezoid.area(self) -> F64 { (@bottom_width() + @top_width()) / 2.0 * (@top - @bottom) }

pub fn Trapezoid.middle(self) -> Point {
  y = @bottom + (@top - @bottom) / 2.0
  (left, right) = @span_at(y)
  Point { x: left + (right - left) / 2.0, y }
}

// Returns a point that's equally likely to be anywhere inside. Rounding may leave it just outside.
pub fn Trapezoid.random_point(self, edit rng: Rng) -> Point {
  // A trapezoid is a triangle that stands on its bottom and another that hangs from its top.
  is_standing = rng.float() * (@bottom_width() + @top_width()) < @bottom_width()
  from_tip = (@top - @bottom) * rng.float().sqrt()
  y = if is_standing { @top - from_tip } else { @bottom + from_tip }
  (left, right) = @span_at(y)
  Point { x: left + (right - left) * rng.float(), y }
}

// Adds the part that's within a box to `pieces`.
pub fn Trapezoid.clip_into(self, edit pieces: List<Trapezoid>, box: Bounds) {
  shared = @bounds().overlap(box)
  if shared.width() <= 0.0 or shared.height() <= 0.0 { return }

  // Between these heights, neither flank goes into the box or out of it.
  var levels = [
    @height_of(@left, box.left),
    @height_of(@left, box.right),
    @height_of(@right, box.left),
    @height_of(@right, box.right),
    @top,
  ]

  levels.sort_with((a, b) => a < b)
  var bottom = shared.bottom
  for level in levels {
    top = min(level, shared.top)
    if top <= bottom { continue }
    slice = Bounds { ..box, bottom, top }
    (left, right) = (@flank_within(@left, slice), @flank_within(@right, slice))
    stack(edit pieces, Trapezoid { bottom, top, left, right })
    bottom = top
  }
}

// Returns the height at which a flank passes x, or the bottom if it doesn't.
fn Trapezoid.height_of(self, flank: Flank, x: F64) -> F64 {
  if not (min(flank.bottom_x, flank.top_x) < x < max(flank.bottom_x, flank.top_x)) {
    return @bottom
  }

  @bottom + (@top - @bottom) * (x - flank.bottom_x) / (flank.top_x - flank.bottom_x)
}

// The flank's middle says whether it's in the box. Its ends can't, since rounding the height of a
// nearly level flank moves it a long way across.
fn Trapezoid.flank_within(self, flank: Flank, box: Bounds) -> Flank {
  (bottom_x, top_x) = (@flank_at(flank, box.bottom), @flank_at(flank, box.top))
  middle = (bottom_x + top_x) / 2.0
  if middle <= box.left { return upright(box.left) }
  if middle >= box.right { return upright(box.right) }
  Flank { bottom_x: bottom_x.clamp(box.left, box.right), top_x: top_x.clamp(box.left, box.right) }
}

// Joins a rectangle to a like one just below it. So a box in the middle of a polygon is one piece,
// however many strips pass through it.
fn stack(edit pieces: List<Trapezoid>, piece: Trapezoid) {
  if edit pieces.last() is some(last)
      and last.top == piece.bottom
      and last.left == piece.left
      and last.right == piece.right
      and piece == Trapezoid.of(piece.bounds()) {
    last.top = piece.top
  } else {
    pieces.push(piece)
  }
}

fn upright(x: F64) -> Flank { Flank { bottom_x: x, top_x: x } }

fn Trapezoid.span_at(self, y: F64) -> (F64, F64) { (@flank_at(@left, y), @flank_at(@right, y)) }

fn Trapezoid.flank_at(self, flank: Flank, y: F64) -> F64 {
  x_at(Point { x: flank.bottom_x, y: @bottom }, Point { x: flank.top_x, y: @top }, y)
}

fn Trapezoid.bottom_width(self) -> F64 { @right.bottom_x - @left.bottom_x }
fn Trapezoid.top_width(self) -> F64 { @right.top_x - @left.top_x }
