import ./parts { Flange }

const hub: Listing<Hub> = :listed(Hub {
  left: Flange { flange_diameter: 58.0, flange_offset: 35.0 },
  right: Flange { flange_diameter: 45.0, flange_offset: 19.0 },
})

const rim: Listing<Rim> = :listed(Rim { effective_diameter: 602.0 })
const shelf = Stock { lengths: [284, 290, 292], tolerance: 1 }
const rear = Wheel { name: "rear", hub: "H", rim: "R", spokes: 32, left_cross: 3, right_cross: 2 }

test "each side gets its own length" {
  expect judge(rear, hub, rim, shelf)
    == :buildable(Spokes { needed: 291.93, stocked: 292 }, Spokes { needed: 284.87, stocked: 284 })
}

test "the rim's offset reaches both sides" {
  expect judge(Wheel { ..rear, right_cross: 3, rim_offset: 3.0 }, hub, rim, shelf)
    == :buildable(Spokes { needed: 291.59, stocked: 292 }, Spokes { needed: 292.65, stocked: 292 })
}

test "a side with no stocked length flags the whole wheel" {
  expect judge(Wheel { ..rear, left_cross: 0 }, hub, rim, shelf)
    == :flagged([:not_stocked(:left, 272.94)])
  expect judge(rear, hub, rim, Stock { ..shelf, tolerance: 0.5 })
    == :flagged([:not_stocked(:right, 284.87)])
  expect judge(rear, hub, rim, Stock { ..shelf, tolerance: 0 })
    == :flagged([:not_stocked(:left, 291.93), :not_stocked(:right, 284.87)])
}

test "a rejected pattern and missing parts are all reported at once" {
  expect judge(Wheel { ..rear, right_cross: 4 }, :absent(:unknown), :absent(:unusable("x")), shelf)
    == :flagged([:pattern(:right, 4, :too_steep), :no_hub(:unknown), :no_rim(:unusable("x"))])
}

test "an odd number of spokes can't be shared between the sides" {
  expect judge(Wheel { ..rear, spokes: 31, left_cross: 0, right_cross: 0 }, hub, rim, shelf)
    == :flagged([:odd_spoke_count])
}

test "an offset past a flange is flagged" {
  generous = Stock { ..shelf, tolerance: 10 }
  expect judge(Wheel { ..rear, rim_offset: -19.0 }, hub, rim, generous)
    == :flagged([:misfit(:right, :not_braced)])
}
