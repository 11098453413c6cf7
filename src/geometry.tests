import math { pi }

const rear_hub = Hub {
  left: Flange { flange_diameter: 58.0, flange_offset: 35.0 },
  right: Flange { flange_diameter: 45.0, flange_offset: 19.0 },
}

const rear = Build {
  hub: rear_hub,
  rim: Rim { effective_diameter: 602.0 },
  spokes: 32,
  rim_offset: 0.0,
}

// The lengths in these tests were worked out apart from this program.
test "each side has its own flange and pattern" {
  expect rear.spoke_length(:left, 3) == 291.93
  expect rear.spoke_length(:left, 0) == 272.94
  expect rear.spoke_length(:right, 3) == 292.44
  expect rear.spoke_length(:right, 2) == 284.87
  expect Build { ..rear, spokes: 36 }.spoke_length(:left, 4) == 298.09
}

test "a rim offset to the left shortens the left spokes and lengthens the right" {
  offset = Build { ..rear, rim_offset: 3.0 }
  expect offset.spoke_length(:left, 3) == 291.59
  expect offset.spoke_length(:right, 3) == 292.65
}

test "half of the hub's spoke hole comes off the length" {
  hub = Hub { ..rear_hub, spoke_hole_diameter: 0.0 }
  expect Build { ..rear, hub }.spoke_length(:left, 3) == 293.23
}

test "a flange that doesn't fit inside the rim has no length" {
  tiny = Build { ..rear, rim: Rim { effective_diameter: 60.0 } }
  expect tiny.spoke_length(:left, 0) fails :flange_too_large
}

test "a rim whose holes aren't between the flanges has no length" {
  expect Build { ..rear, rim_offset: 35.0 }.spoke_length(:left, 3) fails :not_braced
  expect Build { ..rear, rim_offset: -20.0 }.spoke_length(:right, 3) fails :not_braced
}

test "any parts give a length or a misfit" (build: Build, side: Side, cross: Cross) {
  length = build.spoke_length(side, cross) catch _ { return }
  expect F64(length) + 0.01
    >= (
      build.rim.effective_diameter - build.hub.flange(side).flange_diameter - build.hub.spoke_hole()
    ) / 2.0
}

type FlangeSize = Int where 30 <= it <= 200
type FlangeOffset = Int where 10 <= it <= 60
type RimSize = Int where 250 <= it <= 900
type SmallOffset = Int where -9 <= it <= 9
type Quartets = Int where 4 <= it <= 12
type UsualCross = Int where 0 <= it <= 5

test "the length matches the textbook's law of cosines" (
  left: (FlangeSize, FlangeOffset),
  right: (FlangeSize, FlangeOffset),
  rim_size: RimSize,
  offset: SmallOffset,
  quartets: Quartets,
  cross: UsualCross,
) {
  build = Build {
    hub: Hub {
      left: Flange { flange_diameter: F64(left.0), flange_offset: F64(left.1) },
      right: Flange { flange_diameter: F64(right.0), flange_offset: F64(right.1) },
    },
    rim: Rim { effective_diameter: F64(rim_size) },
    spokes: 4 * quartets,
    rim_offset: F64(offset),
  }

  cosine = (2.0 * pi * F64(cross) / F64(2 * quartets)).cos()
  for (side, d, w) in [
    (Side.left, left.0, left.1 - offset),
    (Side.right, right.0, right.1 + offset),
  ] {
    square = F64(rim_size * rim_size + d * d) / 4.0 + F64(w * w) - F64(rim_size * d) / 2.0 * cosine
    expect (F64(build.spoke_length(side, cross)) - (square.sqrt() - 1.3)).abs() < 0.005_001
  }
}
