test "levels are sorted, and repeats are dropped" {
  expect Levels.new([3.0, -1.0, 0.0, 3.0, -0.0]).values == [-1.0, 0.0, 3.0]
}

test "a value on a level is in the band above it" {
  levels = Levels.new([10.0, 20.0])
  expect [9.0, 10.0, 15.0, 20.0, 21.0].map(value => levels.band_of(value)) == [0, 1, 1, 2, 2]
}

test "with no levels, there's one band" { expect Levels.new([]).band_of(5.0) == 0 }
