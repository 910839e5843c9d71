// Says whether a stretch of a line can be replaced by one straight segment, a shortcut.
//
// The stretch and its shortcut enclose an area. Nothing crosses the stretch, so whatever would meet
// the shortcut, or change sides, has a point in that area or on the shortcut.
//
// There's no need to search for such a point. Every point of a line or of the rim is on a row or a
// column of samples, and an unthinned stretch crosses those only at its own points. So each row and
// column keeps its points in order. The area is empty just if its outline passes an even number of
// times between each two neighbours there that aren't its own. Checking that takes a fixed time for
// each point of the stretch, however large the area is, and however many lines are near.

import ../tracing/mesh { RimEdge }
import ../tracing/shapes { Line }
import ../tracing/spacing { units_per_cell }
import ./exact { Vector }

// Each line's posts are together and in order, from its index in `starts`. The rim's come last.
pub type Obstacles { posts: List<Post>, starts: List<Size> }

// A point, and its neighbours on its row or column. Both of those begin and end at the rim. Once a
// post is dropped, following `before` still leads to the nearest that's kept.
data Post { at: Vector, before: Size = 0, after: Size = 0, is_kept: Bool = true }

// The posts at the two ends of part of a line.
pub data Stretch { first: Size, last: Size }

fn Stretch.passes(self, post: Size) -> Bool { @first < post < @last }

pub fn Obstacles.new(lines: [Line], rim: [RimEdge]) -> Obstacles {
  var rows = List.filled(rim.map(edge => edge.y + 1).max() else 0, List<Entry>())
  var columns = List.filled(rim.map(edge => edge.x + 1).max() else 0, List<Entry>())
  var posts = List<Post>(), starts = List<Size>()
  posts.reserve(lines.sum(line => line.points.size) + 2 * rim.size)
  for line in lines {
    starts.push(posts.size)
    for i, point in line.points {
      (at, post) = (Vector.of(point), posts.size)
      posts.push(Post { at })
      if i == line.points.size - 1 and line.is_closed() { break }
      if at.y % units_per_cell == 0 {
        rows[at.y / units_per_cell].push(Entry { along: at.x, post })
      } else {
        columns[at.x / units_per_cell].push(Entry { along: at.y, post })
      }
    }
  }

  for edge in rim {
    at = Vector { x: edge.x * units_per_cell, y: edge.y * units_per_cell }
    rows[edge.y].push(Entry { along: at.x, post: posts.size })
    columns[edge.x].push(Entry { along: at.y, post: posts.size + 1 })
    posts.grow_by(2, Post { at })
  }

  var obstacles = Obstacles { posts, starts }
  for edit row in rows { obstacles.link_in_order(edit row) }
  for edit column in columns { obstacles.link_in_order(edit column) }
  obstacles
}

data Entry { along: Int, post: Size }

fn Obstacles.link_in_order(edit self, edit entries: [Entry]) {
  entries.sort_by_int(entry => entry.along)
  for i in 1..entries.size { @link(entries[i - 1].post, entries[i].post) }
}

fn Obstacles.link(edit self, before: Size, after: Size) {
  @posts[before].after = after
  @posts[after].before = before
}

// `from` and `to` are indexes into the line's unthinned points.
pub fn Obstacles.stretch(self, line: Size, from: Size, to: Size) -> Stretch {
  Stretch { first: @starts[line] + from, last: @starts[line] + to }
}

pub fn Obstacles.at(self, post: Size) -> Vector { @posts[post].at }

pub fn Obstacles.is_kept(self, post: Size) -> Bool { @posts[post].is_kept }

// A shortcut stays blocked at least until this post is dropped, or one of these two is.
pub type Blocker = post(Size) | pair([Size; 2])

pub type Outcome = taken | blocked(Blocker)

// Drops the points between a stretch's ends, unless something is in the way. The ends have to be
// different points, and a loop has to keep a third.
//
// `veto` is only asked about a shortcut that's clear, while the stretch has all its points. It can
// name a post that blocks the shortcut all the same. If it doesn't, the shortcut is taken.
pub fn Obstacles.try_shortcut(
  edit self,
  stretch: Stretch,
  veto: fn(Obstacles, Stretch) -> Size?,
) -> Outcome {
  // The check needs every point of the stretch, so any that were dropped come back for it. Nothing
  // has changed sides since, so the answer holds for the thinned stretch too.
  var restored = List<Size>()
  for post in stretch.first + 1..stretch.last {
    if @posts[post].is_kept { continue }
    @restore(post)
    restored.push(post)
  }

  if @find_blocker(stretch, veto) is some(blocker) {
    for post in reverse restored { @drop_post(post) }
    return :blocked(blocker)
  }

  for post in stretch.first + 1..stretch.last { @drop_post(post) }
  :taken
}

fn Obstacles.find_blocker(
  self,
  stretch: Stretch,
  veto: fn(Obstacles, Stretch) -> Size?,
) -> Blocker? {
  if @find_enclosed(stretch) is some(pair) { return :pair(pair) }
  :post(try (@find_along(stretch) else veto(self, stretch)))
}

// Returns two neighbours that the stretch and its shortcut pass between an odd number of times.
// Where it's the shortcut that makes it odd, there's another such pair on that row or column.
// It runs for every shortcut, and each kind of veto would otherwise reach it by a call.
inline fn Obstacles.find_enclosed(self, stretch: Stretch) -> [Size; 2]? {
  ends = [@posts[stretch.first].at, @posts[stretch.last].at]
  for post in stretch.first + 1..stretch.last {
    [before, after] = @odd_pair(stretch, post) else continue
    if not goes_between(ends, [@posts[before].at, @posts[after].at]) { return [before, after] }
  }

  none
}

// Returns two neighbours, if the stretch alone passes between them an odd number of times, and this
// post is the first of those. A shortcut that's clear goes between each such pair.
pub fn Obstacles.odd_pair(self, stretch: Stretch, post: Size) -> [Size; 2]? {
  before = @posts[post].before
  if stretch.passes(before) { return none }

  var after = @posts[post].after, is_odd = true
  while stretch.passes(after) { (after, is_odd) = (@posts[after].after, not is_odd) }
  if is_odd { [before, after] } else { none }
}

// Whether a shortcut ends at one of two points, or heads strictly between them. It needn't get
// there: if it stops short, the stretch makes a second pair on that row or column odd.
fn goes_between(ends: [Vector; 2], pair: [Vector; 2]) -> Bool {
  way = ends[1].minus(ends[0])
  (a, b) = (way.cross(pair[0].minus(ends[0])), way.cross(pair[1].minus(ends[0])))
  a < 0 < b or b < 0 < a or ends.has(pair[0]) or ends.has(pair[1])
}

// If the shortcut runs along a row or a column, returns another post that's on it.
fn Obstacles.find_along(self, stretch: Stretch) -> Size? {
  (from, to) = (@posts[stretch.first].at, @posts[stretch.last].at)
  is_along = if from.y % units_per_cell == 0 { from.y == to.y } else { from.x == to.x }
  if not is_along { return none }

  var post = stretch.first
  loop {
    post = if from.x + from.y < to.x + to.y { @posts[post].after } else { @posts[post].before }
    if @posts[post].at == to { return none }
    if not stretch.passes(post) { return post }
  }
}

// Returns the kept neighbours that have taken the place of a pair: the nearest at or before its
// first post, and the next after that.
pub fn Obstacles.kept_pair(edit self, pair: [Size; 2]) -> [Size; 2] {
  before = @nearest_kept(pair[0])
  [before, @posts[before].after]
}

fn Obstacles.drop_post(edit self, post: Size) {
  @link(@posts[post].before, @posts[post].after)
  @posts[post].is_kept = false
}

// This may put posts of one stretch out of order with each other, but never with another's.
fn Obstacles.restore(edit self, post: Size) {
  before = @nearest_kept(post)
  @link(post, @posts[before].after)
  @link(before, post)
  @posts[post].is_kept = true
}

// Returns the post itself if it's kept, or else the nearest before it that is.
fn Obstacles.nearest_kept(edit self, post: Size) -> Size {
  var kept = post
  while not @posts[kept].is_kept { kept = @posts[kept].before }

  // Those on the way now lead straight there, so that no later search walks it again.
  var passed = post
  while passed != kept { passed = replace(edit @posts[passed].before, kept) }
  kept
}
