// How a map gets its thinned lines.
//
// A map's rows and columns have the same points in the same order as the grid's. So a shortcut is
// clear there too, as long as it still goes between the same pairs of neighbours. Only one that
// passes very close to a neighbour, making a slight turn with it, might not.

import ../thinning/laws { Pairing }
import ../thinning/obstacles { Obstacles, Stretch }
import ../thinning/thin
import ../tracing/mesh { Mesh }
import ../tracing/paths { Paths }
import ../tracing/shapes { Line }
import ./chart { Chart }
import ./turns { Turn }

// Returns what `thin.lines` does, and adjusts the chart so that those lines stay apart on its map.
// Where it can't, the lines do without the shortcuts that aren't clear there.
pub fn thin_for_map(
  mesh: Mesh,
  paths: Paths,
  tolerance: F64,
  least_area: F64,
  edit chart: Chart,
) -> List<Line> {
  claim Pairing { whole: paths.lines, thinned: result }.is_valid(tolerance, least_area)
  claim identical(chart.placement(), (old chart).placement())

  // Lines that take no shortcuts are apart on any chart.
  var thinned = thin.without_small_loops(mesh, paths, least_area)
  if tolerance == 0.0 { return thinned }

  // First, thin just as on the grid, and note the shortcuts that a map might spoil.
  var obstacles = Obstacles.new(thinned, mesh.rim), close_calls = List<CloseCall>()
  thin.drop_points(edit thinned, paths.lines, tolerance, edit obstacles, (so_far, stretch) => {
    note_close_calls(so_far, stretch, edit close_calls)
    none
  })

  // Then shift crossings until the finished lines are apart on the map. This nearly always works.
  if chart.settle(final_turns(close_calls, edit obstacles), mesh.crossings) { return thinned }

  // Failing that, make room for as many shortcuts as possible, and thin again with only those. Each
  // now has to be clear when it's taken, even of points that will be dropped later.
  _ = chart.settle(all_turns(close_calls, obstacles), mesh.crossings)
  thin.lines(mesh, paths, tolerance, least_area, (so_far, stretch) => {
    find_flipped(so_far, stretch, chart)
  })
}

// A shortcut that was taken, and a pair that it goes between, only just clearing one of them.
data CloseCall { stretch: Stretch, pair: [Size; 2] }

fn note_close_calls(obstacles: Obstacles, stretch: Stretch, edit close_calls: List<CloseCall>) {
  for post in stretch.first + 1..stretch.last {
    pair = obstacles.odd_pair(stretch, post) else continue
    if pair.any(other => slight_turn(obstacles, stretch, other) is not none) {
      close_calls.push(CloseCall { stretch, pair })
    }
  }
}

// Returns what a map has to keep for each shortcut to be clear at the time when it was taken.
fn all_turns(close_calls: [CloseCall], obstacles: Obstacles) -> List<Turn> {
  close_calls.flat_map(call => {
    call.pair.filter_map(post => slight_turn(obstacles, call.stretch, post))
  })
}

// Returns what a map has to keep for the finished lines to be apart. That's often much less, since
// a shortcut needn't clear a point that was dropped later, or anything if it has been replaced
// itself. If no kept point changes sides of any shortcut, no two of them can cross.
fn final_turns(close_calls: [CloseCall], edit obstacles: Obstacles) -> List<Turn> {
  var turns = List<Turn>()
  for CloseCall { stretch, pair } in close_calls {
    if not (obstacles.is_kept(stretch.first) and obstacles.is_kept(stretch.last)) { continue }
    for post in obstacles.kept_pair(pair) {
      turns.push(slight_turn(obstacles, stretch, post) else continue)
    }
  }

  turns
}

// Returns a post that a shortcut clears on the grid, but that's on it or across it on the map.
fn find_flipped(obstacles: Obstacles, stretch: Stretch, chart: Chart) -> Size? {
  for post in stretch.first + 1..stretch.last {
    pair = obstacles.odd_pair(stretch, post) else continue
    for other in pair {
      turn = slight_turn(obstacles, stretch, other) else continue
      if not chart.keeps(turn) { return other }
    }
  }

  none
}

// Returns the turn that a shortcut makes with a post, if that's slight.
fn slight_turn(obstacles: Obstacles, stretch: Stretch, post: Size) -> Turn? {
  Turn.if_slight(obstacles.at(stretch.first), obstacles.at(stretch.last), obstacles.at(post))
}
