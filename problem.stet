// The reasons for which the package refuses a call.

pub type Problem =
  | not_finite(Text)
  | not_positive(Text)
  | negative(Text)
  | too_many_points
  | no_area
  | region_too_large
  | too_few_corners
  | tangled_polygon
  | factor_above_one
  | too_few_points
  | point_outside(Int)
  | no_distances
  | distances_out_of_order
  | level_out_of_range
  | too_few_simulations
  | too_many_simulations
  | wrong_curve_size
  | no_cells
  | grid_too_large
  | grid_too_small
  | ragged_row(Int)
  | no_weight
  | point_on_zero_weight(Int)
  | unit_too_coarse
  | point_off_unit(Int)

pub Problem is Shown {
  fn text(self) -> Text {
    match self {
      :not_finite(name) => "{name} has to be a finite number"
      :not_positive(name) => "{name} has to be more than 0"
      :negative(name) => "{name} can't be negative"
      :too_many_points => "the model calls for more points than a list can hold"
      :no_area => "the region has no area"
      :region_too_large => "the region, or the model's reach beyond it, is too large to measure"
      :too_few_corners => "an outline or a hole needs at least 3 corners"
      :tangled_polygon => "the polygon's edges cross, or a hole isn't within the rest of it"
      :factor_above_one => "a repulsion's factor can't be more than 1"
      :too_few_points => "a pattern needs at least 2 points to have neighbors"
      :point_outside(index) => "the point at index {index} isn't in the region"
      :no_distances => "there has to be at least one distance"
      :distances_out_of_order => "each distance has to be more than the one before it"
      :level_out_of_range => "the level has to be between 0 and 1"
      :too_few_simulations =>
        "with so few simulations, no pattern could be significant at this level"
      :too_many_simulations => "there are more simulations than a list can hold"
      :wrong_curve_size => "each curve needs one value for each distance"
      :no_cells => "the grid has no cells: it needs a column, a row, a width and a height"
      :grid_too_large => "the grid is too large to measure, or has more lines than a list can hold"
      :grid_too_small => "the grid doesn't cover the region's bounds"
      :ragged_row(index) => "the map's row at index {index} isn't as long as its first"
      :no_weight => "the map gives no area of the region a weight above 0"
      :point_on_zero_weight(index) => "the point at index {index} is where the map's weight is 0"
      :unit_too_coarse => "the unit would round every point out of the region, or onto weight 0"
      :point_off_unit(index) =>
        "the point at index {index} has a coordinate that isn't a multiple of the unit"
    }
  }
}

pub fn check_finite(name: Str, value: F64) fails Problem {
  if not value.is_finite() { fail :not_finite(name) }
}

pub fn check_positive(name: Str, value: F64) fails Problem {
  check_finite(name, value)
  if value <= 0.0 { fail :not_positive(name) }
}

pub fn check_not_negative(name: Str, value: F64) fails Problem {
  check_finite(name, value)
  if value < 0.0 { fail :negative(name) }
}

// A list holds at most 2^48 items.
pub fn check_count(expected: F64) fails Problem {
  if not (expected <= F64(1 << 48)) { fail :too_many_points }
}
