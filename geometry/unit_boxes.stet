// Cuts boxes along the lines that are halfway between multiples.

part of unit

// Returns the places that are within half a unit of a point, along both axes.
pub fn Unit.square_around(self, point: Point) -> Bounds {
  Bounds { left: point.x, bottom: point.y, right: point.x, top: point.y }.widened(@size / 2.0)
}

// Cuts off any strip along a box's sides whose points would be rounded out of the box. If nothing
// is left, the result's width or height is 0 or less.
pub fn Unit.trim(self, box: Bounds) -> Bounds {
  (left, right) = @trim_span(box.left, box.right)
  (bottom, top) = @trim_span(box.bottom, box.top)
  Bounds { left, bottom, right, top }
}

fn Unit.trim_span(self, low: F64, high: F64) -> (F64, F64) {
  (first, last) = (@nearest(low), @nearest(high))
  (
    if first < low { first + @size / 2.0 } else { low },
    if last > high { last - @size / 2.0 } else { high },
  )
}

// Cuts a box in two, near its middle and halfway between multiples. Returns none if all of its
// points have the same nearest multiples.
pub fn Unit.split(self, box: Bounds) -> (Bounds, Bounds)? {
  (across, up) = (@divide(box.left, box.right), @divide(box.bottom, box.top))
  if across is some(x) and (up is none or box.width() >= box.height()) {
    return (Bounds { ..box, right: x }, Bounds { ..box, left: x })
  }

  y = try up
  (Bounds { ..box, top: y }, Bounds { ..box, bottom: y })
}

fn Unit.divide(self, low: F64, high: F64) -> F64? {
  line = (((low + high) / 2.0 / @size).floor() + 0.5) * @size
  if low < line < high { line } else { none }
}
