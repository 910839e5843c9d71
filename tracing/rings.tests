import ./sample_meshes { mesh_of }

// Describes each ring by its band and its points.
fn rings_of(rows: [Str], given: [F64]) -> List<Text> {
  levels = Levels.new(given)
  mesh = mesh_of(rows, levels)
  paths = Paths.new(mesh, levels)
  rings = Rings.new(mesh, paths)
  List.filled_by(rings.starts.size, ring => {
    points = rings.points(ring, paths.lines).map(point => "{point.x},{point.y}")
    "{rings.band(ring, levels)}: {points.join(" ")}"
  })
}

test "open lines are joined along the rim" {
  expect rings_of(["04", "04"], [1.0, 3.0]) == [
    "0: 0,0 0.25,0 0.25,1 0,1 0,0",
    "2: 1,0 1,1 0.75,1 0.75,0 1,0",
    "1: 0.25,1 0.25,0 0.75,0 0.75,1 0.25,1",
  ]
}

test "a closed line is a ring of both its bands" {
  expect rings_of(["000", "040", "000"], [2.0]) == [
    "0: 0,0 1,0 2,0 2,1 2,2 1,2 0,2 0,1 0,0",
    "0: 1,0.5 0.5,1 1,1.5 1.5,1 1,0.5",
    "1: 1,0.5 1.5,1 1,1.5 0.5,1 1,0.5",
  ]
}

test "cells that touch only at a corner have separate rings" {
  expect rings_of(["00.", "000", ".00"], []) == ["0: 0,0 1,0 1,1 0,1 0,0", "0: 1,1 2,1 2,2 1,2 1,1"]
}

test "a gap that touches the outside at a corner has its own ring" {
  rings = rings_of([".00000", "000000", "00.000", "000000", "000000"], [])
  expect rings.size == 2 and rings[1] == "0: 2,1 1,1 1,2 1,3 2,3 3,3 3,2 3,1 2,1"
}
