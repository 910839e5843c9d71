// Checks rule 7 of NOTES.md. Times are only compared with others that were taken just before, so
// the machine's speed doesn't matter.

import contours { Thinning }
import random
import ./audit/survey { Survey }
import ./audit/terrains { Tangle, Terrain }
import ./support/timing { ensure_fast, seconds }

// The large grid has 64 times the samples, so anything quadratic would have a growth of about 64.
// Caches alone give 1 to 3.
const small_side = 101
const large_side = 801
const most_growth = 7.0

// A sample, a level or a point may cost this many times what sorting takes for each number. It
// was measured at 1 to 4.
const most_cost = 10.0

fn seconds_to_sort_each() -> F64 {
  var rng = random.new(1), numbers = List.filled_by(500_000, _ => rng.float())
  seconds(() => numbers.sort()) / F64(numbers.size)
}

// Returns the time for each sample, level and point of a band.
fn seconds_to_trace_each(survey: Survey, repeats: Int) -> F64 {
  Survey { grid, levels } = survey
  var items = 0
  total = seconds(
    () => for _ in 0..repeats {
      polygons = grid.trace(levels).bands.flat_map(band => band.polygons.map(polygon => {
        polygon.outline.size + polygon.holes.sum(hole => hole.size)
      }))

      items += grid.samples.size + levels.size + polygons.sum()
    }
  )

  total / F64(items)
}

fn check_tracing(name: Str, small: Survey, large: Survey) {
  ensure_fast(name, () => {
    each_large = seconds_to_trace_each(large, 1)
    growth = each_large / seconds_to_trace_each(small, 16)
    cost = each_large / seconds_to_sort_each()
    Console.print("{name}: growth {growth.to_fixed(2)}, cost {cost.to_fixed(2)}")
    growth <= most_growth and cost <= most_cost
  })
}

// Returns the time for each sample, level and unthinned point.
fn seconds_to_thin_each(survey: Survey, thinning: Thinning, repeats: Int) -> F64 {
  Survey { grid, levels } = survey
  points = grid.trace(levels).lines.sum(line => line.points.size)
  total = seconds(() => for _ in 0..repeats { _ = grid.thinned(levels, thinning) })
  total / F64(repeats * (grid.samples.size + levels.size + points))
}

// With the small tolerance, distances decide what's kept, and with the large one, obstacles do.
fn check_thinning(name: Str, small: Survey, large: Survey) {
  for thinning in [Thinning { tolerance: 0.1, least_area: 1.0 }, Thinning { tolerance: 1e9 }] {
    ensure_fast("{name} with {thinning}", () => {
      each_large = seconds_to_thin_each(large, thinning, 1)
      growth = each_large / seconds_to_thin_each(small, thinning, 16)
      Console.print("{name}, thinned: growth {growth.to_fixed(2)}, {(each_large * 1e9).round()} ns")
      growth <= most_growth
    })
  }
}

fn main() {
  for terrain in Terrain.all {
    (small, large) = (terrain.survey(small_side), terrain.survey(large_side))
    check_tracing(terrain.name, small, large)
    check_thinning(terrain.name, small, large)
  }

  for tangle in Tangle.all {
    check_thinning(tangle.name, tangle.survey(small_side), tangle.survey(large_side))
  }
}
