// Points in the plane, and the upright boxes that bound them.

import math { tau }
import random { Rng }
import ../problem { Problem, check_finite }

pub data Point { x: F64, y: F64 }

// Returns the straight-line distance. Points that are recorded to a unit have `Unit.distance`.
pub fn Point.distance_to(self, other: Point) -> F64 {
  // This is Pythagoras, to within rounding, for offsets whose squares the prover can follow.
  spec dx = @x - other.x
  spec dy = @y - other.y

  claim if dx.abs() <= 1e25 and dy.abs() <= 1e25 {
    result >= 0.0
      and (result * result - (dx * dx + dy * dy)).abs() <= 1e-14 * (dx * dx + dy * dy) + 1e-50
  }

  across = (@x - other.x).abs()
  up = (@y - other.y).abs()

  // The squares of tiny offsets round to 0. Searches for neighbors rely on a distance never being
  // less than either offset, so that's made true for those too.
  longer = if across > up { across } else { up }
  length = (across * across + up * up).sqrt()
  proof squares_keep_order(length, longer)
  prove if dx.abs() <= 1e25 and dy.abs() <= 1e25 {
    length >= 0.0 and length * length >= (1.0 - 2e-15) * (dx * dx + dy * dy) - 1e-51
  }

  prove if dx.abs() <= 1e25 and dy.abs() <= 1e25 {
    longer * longer <= (1.0 + 2e-15) * (dx * dx + dy * dy) + 1e-51
  }

  if length < longer { longer } else { length }
}

// Returns a point that's equally likely to be anywhere within `radius` of `center`.
pub fn random_in_disc(center: Point, radius: F64, edit rng: Rng) -> Point {
  distance = radius * rng.float().sqrt()
  angle = tau * rng.float()
  Point { x: center.x + distance * angle.cos(), y: center.y + distance * angle.sin() }
}

pub fn check_point(name: Str, point: Point) fails Problem {
  check_finite(name, point.x)
  check_finite(name, point.y)
}

pub data Bounds { left: F64, bottom: F64, right: F64, top: F64 }

pub fn Bounds.width(self) -> F64 { @right - @left }
pub fn Bounds.height(self) -> F64 { @top - @bottom }
pub fn Bounds.area(self) -> F64 { @width() * @height() }

pub fn Bounds.contains(self, point: Point) -> Bool {
  @left <= point.x <= @right and @bottom <= point.y <= @top
}

// Returns the box that reaches `margin` further on every side.
pub fn Bounds.widened(self, margin: F64) -> Bounds {
  Bounds {
    left: @left - margin,
    bottom: @bottom - margin,
    right: @right + margin,
    top: @top + margin,
  }
}

// Returns what two boxes share. If that's nothing, its width or its height is negative.
pub fn Bounds.overlap(self, other: Bounds) -> Bounds {
  Bounds {
    left: max(@left, other.left),
    bottom: max(@bottom, other.bottom),
    right: min(@right, other.right),
    top: min(@top, other.top),
  }
}

pub fn random_in_bounds(bounds: Bounds, edit rng: Rng) -> Point {
  x = bounds.left + bounds.width() * rng.float()
  y = bounds.bottom + bounds.height() * rng.float()
  Point { x, y }
}

// Refuses a box that's flat, or in which a squared distance could overflow.
pub fn check_bounds(bounds: Bounds) fails Problem {
  (width, height) = (bounds.width(), bounds.height())
  if not (width * width + height * height).is_finite() { fail :region_too_large }
  if width <= 0.0 or height <= 0.0 or bounds.area() < F64.smallest_normal() { fail :no_area }
}

// How far rounding may have moved a corner, along each axis.
pub data Slack { across: F64, up: F64 }

pub fn Slack.new(bounds: Bounds) -> Slack {
  Slack {
    across: slack_between(bounds.left, bounds.right),
    up: slack_between(bounds.bottom, bounds.top),
  }
}

// Whether a shape with this area and these bounds is no thicker than rounding.
pub fn Slack.is_sliver(self, area: F64, bounds: Bounds) -> Bool {
  area <= @across * bounds.height() + @up * bounds.width()
}

fn slack_between(low: F64, high: F64) -> F64 { 8.0 * F64.epsilon() * max(low.abs(), high.abs()) }

proof fn squares_keep_order(less: F64, more: F64) {
  claim if 0.0 <= less <= more <= 1e25 { less * less <= more * more }
}
