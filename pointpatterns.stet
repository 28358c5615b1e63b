// Draws point patterns that cluster or repel within a region, and tests whether an observed pattern
// is more clumped or more spaced than chance would make it.

pub module

import ./geometry/point
import ./geometry/region
import ./problem

pub type Point = point.Point
pub type Bounds = point.Bounds
pub type Region = region.Region
pub type Problem = problem.Problem
