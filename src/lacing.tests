test "each cross adds two holes of the rim to the angle" {
  expect degrees(32, 0) == 0.0
  expect degrees(32, 3) == 67.5
  expect degrees(36, 4) == 80.0
}

test "each common spoke count allows up to its usual pattern" {
  (spokes, most) = each((16, 1), (20, 2), (24, 2), (28, 3), (32, 3), (36, 4), (40, 4), (48, 5))
  for cross in 0..=most { expect fault(spokes, cross) is none }
  expect fault(spokes, most + 1) == :too_steep
}

test "an angle that goes right around the hub isn't taken for a small one" {
  expect fault(32, 16) == :too_steep
}

test "a side with an odd number of spokes can only be radial" {
  expect fault(18, 0) is none
  expect fault(18, 1) == :unpaired
}

test pattern_name {
  0 => "radial"
  3 => "3-cross"
}
