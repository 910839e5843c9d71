import ../tracing/levels { Levels }
import ../tracing/sample_meshes { mesh_of }

// Returns whether each line at level 2 goes.
fn small_of(rows: [Str], least_area: F64) -> List<Bool> {
  levels = Levels.new([2.0])
  mesh = mesh_of(rows, levels)
  find_small(mesh, Paths.new(mesh, levels), least_area)
}

test "a loop's area counts what's inside it, and an equal area stays" {
  crater: [Str; 5] = ["00000", "04440", "04040", "04440", "00000"]
  expect small_of(crater, 0.5) == [false, false]
  expect small_of(crater, 8.5) == [false, true]
  expect small_of(crater, 8.6) == [true, true]
}

test "an open line stays" { expect small_of(["040", "000"], 99.0) == [false] }

test "every loop around a gap stays, and one beside it doesn't" {
  rows: [Str; 7] = [
    "44444444444",
    "44400000444",
    "44404440444",
    "40404.40404",
    "44404440444",
    "44400000444",
    "44444444444",
  ]

  expect small_of(rows, 99.0) == [false, false, true, true]
}
