// Offspring gathered around hidden parents (a Neyman-Scott process).

import random { Rng }
import ../geometry/point { Point, check_bounds, random_in_disc }
import ../geometry/unit { Unit, rounded }
import ../ground/ground { Ground }
import ../ground/sampler { Sampler }
import ../problem { Problem, check_count, check_not_negative, check_positive }
import ./chance

// How offspring lie around their parent. `gaussian` holds the standard deviation along each axis (a
// Thomas process), and `disc` the radius within which they lie evenly (a Matérn cluster process).
pub type Spread = gaussian(F64) | disc(F64)

pub data Clusters {
  parent_density: F64,  // The mean number of parents per unit of area.
  mean_offspring: F64,  // Each parent has a Poisson number of offspring, with this mean.
  spread: Spread,
}

// `parent` is an index into the pattern's `parents`.
pub data Offspring { point: Point, parent: Size }

// `parents` has each parent with any offspring in the region. It may itself be beyond the border.
pub data Families { offspring: List<Offspring>, parents: List<Point> }

// Returns the pattern as an observer would see it, without its parents.
pub fn Families.points(self) -> List<Point> { @offspring.map(child => child.point) }

// Parents cover the whole plane, and any margin around the region would cut some of them off. So
// this works backward from the offspring, which is exact.
//
// Say that each parent has offspring at random times from 0 to `mean_offspring`. A family that
// reaches the region has exactly one member that was the first to land in it. This proposes such
// members at the density of all offspring, and gives each a parent and a time of birth. If an elder
// sibling also lands in the region, it wasn't the first, and the family is dropped.
//
// On a map, the time is multiplied by the greatest weight, and offspring only survive with the
// share of that weight that there is where they land. With a unit, they only survive if they can be
// recorded.
pub fn draw(ground: Ground, model: Clusters, edit rng: Rng) -> Families fails Problem {
  claim if succeeds { is_sound(result, ground, model.spread) }
  claim if succeeds { has_no_childless_parent(result) }

  sampler = Sampler.new(ground)
  check_model(sampler, model)
  var families = Families { offspring: [], parents: [] }
  lifetime = model.mean_offspring * sampler.peak()
  for _ in 0..chance.poisson_count(sampler.tries_for(model.parent_density * lifetime), edit rng) {
    invariant is_sound(families, ground, model.spread), has_no_childless_parent(families)

    first = sampler.try_point(edit rng) else continue
    recorded = ground.record(first) else continue

    // A spread is symmetric, so a parent lies around its child as the child does around it.
    spec state = rng
    parent = random_near(first, model.spread, edit rng)
    prove identical(parent, peek_near(first, model.spread, state))
    born = lifetime * rng.float()
    if next_inside(sampler, parent, model.spread, born, edit rng) is not none { continue }

    index = families.parents.size
    families.parents.push(parent)
    families.offspring.push(Offspring { point: recorded, parent: index })
    var time_left = lifetime - born
    while next_inside(sampler, parent, model.spread, time_left, edit rng) is some(birth) {
      families.offspring.push(Offspring { point: birth.point, parent: index })
      time_left = birth.time_left
    }
  }

  families
}

// Every point is in the region and on some weight, and was scattered from the parent that it names.
pub spec fn is_sound(families: Families, ground: Ground, spread: Spread) -> Bool {
  every child in families.offspring {
    ground.allows(child.point)
      and child.parent < families.parents.size
      and is_scattered_from(child.point, families.parents[child.parent], spread, ground.unit)
  }
}

pub spec fn has_no_childless_parent(families: Families) -> Bool {
  every index in 0..families.parents.size {
    any child in families.offspring { child.parent == index }
  }
}

// Whether the two were exactly one draw of the spread apart, before the point was rounded. That may
// be in either direction, since a family's first member is drawn before its parent.
pub spec fn is_scattered_from(point: Point, parent: Point, spread: Spread, unit: Unit?) -> Bool {
  any place: Point {
    identical(point, rounded(place, unit))
      and (can_draw(parent, spread, place) or can_draw(place, spread, parent))
  }
}

// Whether some state of the generator takes `center` to just this point.
spec fn can_draw(center: Point, spread: Spread, point: Point) -> Bool {
  opaque
  any rng: Rng { identical(point, peek_near(center, spread, rng)) }
}

// This is `random_near` in a form that a claim can call.
fn peek_near(center: Point, spread: Spread, rng: Rng) -> Point {
  var own = copy rng
  random_near(center, spread, edit own)
}

type Birth { point: Point, time_left: F64 }

// Gives a parent offspring until one survives in the region, or returns none if the time runs out.
fn next_inside(
  sampler: Sampler,
  parent: Point,
  spread: Spread,
  time: F64,
  edit rng: Rng,
) -> Birth? {
  claim if result is some(birth) {
    sampler.ground.allows(birth.point)
      and is_scattered_from(birth.point, parent, spread, sampler.ground.unit)
  }

  var time_left = time - chance.wait(edit rng)
  while time_left > 0.0 {
    place = random_near(parent, spread, edit rng)
    if sampler.keeps(place, edit rng) and sampler.ground.record(place) is some(point) {
      return Birth { point, time_left }
    }

    time_left -= chance.wait(edit rng)
  }

  none
}

fn random_near(center: Point, spread: Spread, edit rng: Rng) -> Point {
  match spread {
    :disc(radius) => random_in_disc(center, radius, edit rng)
    :gaussian(deviation) => {
      x = center.x + deviation * rng.normal()
      y = center.y + deviation * rng.normal()
      Point { x, y }
    }
  }
}

fn check_model(sampler: Sampler, model: Clusters) fails Problem {
  check_not_negative("parent_density", model.parent_density)
  check_not_negative("mean_offspring", model.mean_offspring)
  check_count(model.mean_offspring * sampler.peak())
  scale = match model.spread {
    :gaussian(length) | :disc(length) => length
  }

  check_positive("spread", scale)
  check_bounds(sampler.ground.region.bounds.widened(scale))
}
