// Says which points some rings enclose, by casting a ray to the right. Edges are filed by height,
// so a ray is only tried against those that it might meet.

import ./point { Point }

// An edge of a ring, with its lower end first.
pub data Segment { low: Point, high: Point }

pub type Place = inside | on_edge | outside

// A level line through each corner cuts the plane into bands. Each lists the segments that touch
// it.
pub type Enclosure {
  levels: List<F64>,
  bands: List<List<Segment>>,
  pub readonly segments: ProofOnly<List<Segment>>,
}
  claim is_rising(@levels) and @bands.size == @levels.size + 1
  claim every k, band in @bands { identical(band, in_band(@segments, @levels, k)) }

pub fn Enclosure.new(rings: [List<Point>]) -> Enclosure {
  claim identical(result.segments, sides_of(rings))

  segments = rings.flat_map(corners => segments_of(corners))
  levels = levels_of(segments)
  Enclosure { bands: file_in_bands(segments, levels), levels, segments: proof_only(segments) }
}

pub fn Enclosure.locate(self, point: Point) -> Place {
  claim result == place_among(@segments, point)

  band = band_of(@levels, point.y)
  proof other_bands_are_missed(@segments, @levels, point)
  cast_ray(@bands[band], point)
}

// Returns where a line is at height y. It's exact at both ends, and all along an upright line.
// It multiplies before it divides, which makes it exact at whole coordinates on the line too.
pub fn x_at(low: Point, high: Point, y: F64) -> F64 {
  if y == high.y { high.x } else { low.x + (high.x - low.x) * (y - low.y) / (high.y - low.y) }
}

fn cast_ray(segments: [Segment], point: Point) -> Place {
  claim result == place_among(segments, point)

  var crossings = 0
  for segment in segments {
    Segment { low, high } = segment
    if not (low.y <= point.y <= high.y) { continue }
    if low.y == high.y {
      if low.x <= point.x <= high.x or high.x <= point.x <= low.x { return :on_edge }
    } else {
      x = x_at(low, high, point.y)
      if point.x == x { return :on_edge }
      crossings += Int(point.x < x and point.y < high.y)
    }
  }

  if crossings % 2 == 1 { :inside } else { :outside }
}

fn segments_of(corners: [Point]) -> List<Segment> {
  claim identical(result, sides_of_ring(corners))

  List.filled_by(corners.size, i => {
    (a, b) = (corners[i], corners[(i + 1) % corners.size])
    if b.y < a.y { Segment { low: b, high: a } } else { Segment { low: a, high: b } }
  })
}

// Any heights would give the right answers. These keep each band short.
fn levels_of(segments: [Segment]) -> List<F64> {
  claim is_rising(result)

  var levels = segments.map(segment => segment.low.y).filter(y => y.is_finite())
  levels.sort_with((a, b) => a < b)
  levels.dedup()
  levels
}

fn file_in_bands(segments: [Segment], levels: [F64]) -> List<List<Segment>> {
  proved require is_rising(levels)
  claim result.size == levels.size + 1
  claim every k, band in result { identical(band, in_band(segments, levels, k)) }

  var bands = List.filled(levels.size + 1, List<Segment>())
  for at, segment in segments {
    invariant every k, band in bands { identical(band, in_band(segments[..at], levels, k)) }

    (first, last) = (band_of(levels, segment.low.y), band_of(levels, segment.high.y))
    for next in first..last + 1 { bands[next].push(segment) }
  }

  bands
}

fn band_of(levels: [F64], y: F64) -> Size {
  proved require is_rising(levels)
  claim result == levels_up_to(levels, y)

  levels.partition_point(level => level <= y)
}

// The claims are written in terms of these definitions, which try every edge.

// A point that's on no edge is inside if a ray from it crosses an odd number of them.
pub spec fn place_among(sides: [Segment], point: Point) -> Place {
  if sides.any(side => passes_through(side, point)) { return :on_edge }
  if sides.count(side => crosses_ray(side, point)) % 2 == 1 { :inside } else { :outside }
}

pub spec fn sides_of(rings: [List<Point>]) -> [Segment] {
  rings.flat_map(corners => sides_of_ring(corners))
}

spec fn sides_of_ring(corners: [Point]) -> [Segment] {
  range_list(0, corners.size).map(i => {
    (from, to) = (corners[i], corners[if i + 1 < corners.size { i + 1 } else { 0 }])
    if to.y < from.y { Segment { low: to, high: from } } else { Segment { low: from, high: to } }
  })
}

spec fn passes_through(side: Segment, point: Point) -> Bool {
  side.low.y <= point.y <= side.high.y
    and if side.low.y == side.high.y {
      side.low.x <= point.x <= side.high.x or side.high.x <= point.x <= side.low.x
    } else {
      point.x == x_at(side.low, side.high, point.y)
    }
}

// A side's upper end doesn't count, so a ray through a corner crosses the ring there only once.
spec fn crosses_ray(side: Segment, point: Point) -> Bool {
  side.low.y <= point.y < side.high.y and point.x < x_at(side.low, side.high, point.y)
}

spec fn is_rising(levels: [F64]) -> Bool {
  every i in 0..levels.size {
    every j in 0..i { levels[j] <= levels[i] }
  }
}

spec fn levels_up_to(levels: [F64], y: F64) -> Int { levels.count(level => level <= y) }

spec fn in_band(sides: [Segment], levels: [F64], band: Int) -> [Segment] {
  sides.filter(
    side => levels_up_to(levels, side.low.y) <= band <= levels_up_to(levels, side.high.y)
  )
}

proof fn other_bands_are_missed(sides: [Segment], levels: [F64], point: Point) {
  claim place_among(in_band(sides, levels, levels_up_to(levels, point.y)), point)
    == place_among(sides, point)

  prove every side in sides {
    if side.low.y <= point.y <= side.high.y {
      levels_up_to(levels, side.low.y)
        <= levels_up_to(levels, point.y)
        <= levels_up_to(levels, side.high.y)
    }
  }
}
