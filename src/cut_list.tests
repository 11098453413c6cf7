fn wheel_named(name: Str, spokes: lacing.SpokeCount = 32) -> Wheel {
  Wheel { name, hub: "H", rim: "R", spokes, left_cross: 3, right_cross: 3 }
}

fn render(outcomes: [Outcome]) -> Text { CutList.of(outcomes).render() }

const short = Spokes { needed: 290.46, stocked: 290 }
const long = Spokes { needed: 292.9, stocked: 292.5 }

test "spokes are grouped by length, shortest first, and flagged wheels follow" {
  outcomes = [
    Outcome { wheel: wheel_named("rear"), verdict: :buildable(long, short) },
    Outcome { wheel: wheel_named("track"), verdict: :flagged([:pattern(:left, 4, :too_steep)]) },
    Outcome { wheel: wheel_named("front", 36), verdict: :buildable(long, long) },
  ]
  expect render(outcomes) == """
    290 mm: 16 spokes
      16 for rear, right (needs 290.46 mm)

    292.5 mm: 52 spokes
      16 for rear, left (needs 292.90 mm)
      18 for front, left (needs 292.90 mm)
      18 for front, right (needs 292.90 mm)

    CAN'T BUILD track
      left: 4-cross with 32 spokes makes an angle of 90.0°, which has to be below 90°

    3 wheels: 2 to build, 1 flagged

    """
}

test "an empty batch has only a summary" {
  expect render([]) == "0 wheels: 0 to build, 0 flagged\n"
}

test "each flag is put in words" {
  wheel = wheel_named("a", 18)
  expect explain(:odd_spoke_count, wheel_named("a", 31)) == "the spoke count, 31, has to be even"
  expect explain(:pattern(:right, 1, :unpaired), wheel)
    == "right: 1-cross with 18 spokes can't be laced, since crossing needs a multiple of 4"
  expect explain(:no_hub(:unknown), wheel) == `hub "H" isn't in the catalog`
  expect explain(:no_rim(:unusable("why")), wheel) == `rim "R" has no usable catalog entry: why`
  expect explain(:misfit(:left, :flange_too_large), wheel)
    == "left: the flange doesn't fit inside the rim"
  expect explain(:misfit(:right, :not_braced), wheel)
    == "right: the rim's holes are at or beyond this flange"
  expect explain(:not_stocked(:left, 272.94), wheel)
    == "left: needs 272.94 mm, and no stocked length is within tolerance"
}

test "a wheel's name can't add a line to the list" {
  wheel = wheel_named("a\n300 mm: 9 spokes")
  list = render([Outcome { wheel, verdict: :buildable(short, short) }])
  expect not list.lines().any(line => line.starts_with("300 mm"))
}
