// Trapezoids with a level bottom and top, which are the pieces that regions are cut into.

import random { Rng }
import ./enclosure { x_at }
import ./point { Point }

// Where an edge meets the two level lines around a strip.
pub data Side { bottom_x: F64, top_x: F64 }

pub data Trapezoid { bottom: F64, top: F64, left: Side, right: Side }

pub fn Trapezoid.area(self) -> F64 { (@bottom_width() + @top_width()) / 2.0 * (@top - @bottom) }

// Returns a point that's equally likely to be anywhere inside. Rounding may leave it just outside.
pub fn Trapezoid.random_point(self, edit rng: Rng) -> Point {
  // A trapezoid is a triangle that stands on its bottom and another that hangs from its top.
  is_standing = rng.float() * (@bottom_width() + @top_width()) < @bottom_width()
  from_tip = (@top - @bottom) * rng.float().sqrt()
  y = if is_standing { @top - from_tip } else { @bottom + from_tip }
  (left, right) = @span_at(y)
  Point { x: left + (right - left) * rng.float(), y }
}

fn Trapezoid.span_at(self, y: F64) -> (F64, F64) { (@side_at(@left, y), @side_at(@right, y)) }

fn Trapezoid.side_at(self, side: Side, y: F64) -> F64 {
  x_at(Point { x: side.bottom_x, y: @bottom }, Point { x: side.top_x, y: @top }, y)
}

fn Trapezoid.bottom_width(self) -> F64 { @right.bottom_x - @left.bottom_x }
fn Trapezoid.top_width(self) -> F64 { @right.top_x - @left.top_x }
