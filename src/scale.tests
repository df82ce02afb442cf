test "a boundary belongs to the level above it" {
  scale = Scale.new([0.5, 0.9])
  expect scale.level_count() == 3
  expect [-7.0, 0.49, 0.5, 0.89, 0.9, 12.0].map(each => scale.level_of(each)) == [0, 0, 1, 1, 2, 2]
}

test "an infinite quality has a level, and NaN has none" {
  scale = Scale.new([0.5, 0.9])
  expect scale.level_of(-F64.infinity()) == 0 and scale.level_of(F64.infinity()) == 2
  expect scale.level_of(0.0 / 0.0) fails :not_a_number
}

test "boundaries have to rise" {
  expect Scale.new([1.0, 2.0, each(2.0, 1.5)]) fails :boundary_out_of_order(2)
  expect Scale.new([0.0 / 0.0]) fails :not_a_number
}

test "with no boundaries there's one level" { expect Scale.new([]).level_of(3.0) == 0 }
