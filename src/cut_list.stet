// Writes the cut list: the spokes grouped by length, and then the wheels that can't be built.
import printf
import ./batch { Wheel }
import ./geometry { Length }
import ./lacing
import ./parts { Absence, Side }
import ./plan { Flag, Spokes, Verdict }

pub data Outcome { wheel: Wheel, verdict: Verdict }

pub spec fn Outcome.is_evenly_split(self) -> Bool {
  @verdict is :flagged(_) or @wheel.spokes % 2 == 0
}

// The spokes for one side of one wheel.
data Cut { wheel: Text, side: Side, count: Int, spokes: Spokes }

// The spokes of one stocked length.
data Group { length: Length, total: Int, cuts: List<Cut> }

pub type CutList { groups: List<Group>, flagged: List<Outcome>, wheel_count: Int }

// A buildable wheel has half of its spokes on each side, and a flagged wheel has none.
spec fn cuts_of(outcome: Outcome) -> [Cut] {
  :buildable(left, right) = outcome.verdict else return []
  [
    Cut { wheel: outcome.wheel.name, side: :left, count: outcome.wheel.spokes / 2, spokes: left },
    Cut { wheel: outcome.wheel.name, side: :right, count: outcome.wheel.spokes / 2, spokes: right },
  ]
}

spec fn spokes_to_order(outcome: Outcome) -> Int {
  if outcome.verdict is :buildable(_, _) { outcome.wheel.spokes } else { 0 }
}

pub fn CutList.of(outcomes: [Outcome]) -> CutList {
  proved require every outcome in outcomes { outcome.is_evenly_split() }

  spec cuts = outcomes.flat_map(outcome => cuts_of(outcome))

  // Each side of each buildable wheel is listed once, under its own length, in the batch's order.
  claim every cut in cuts {
    any group in result.groups { group.length == cut.spokes.stocked }
  }

  claim every group in result.groups {
    group.cuts == cuts.filter(cut => cut.spokes.stocked == group.length)
      and not group.cuts.is_empty()
      and group.total == group.cuts.sum(cut => cut.count)
  }

  // The shortest length is first, and none is listed twice.
  claim every i in 1..result.groups.size { result.groups[i - 1].length < result.groups[i].length }

  // Every other wheel is flagged.
  claim identical(
    result.flagged,
    outcomes.filter(outcome => outcome.verdict is not :buildable(_, _)),
  )
  claim result.wheel_count == outcomes.size

  // A builder who orders the totals has just as many spokes as the buildable wheels take.
  claim result.groups.sum(group => group.total) == outcomes.sum(outcome => spokes_to_order(outcome))

  CutList {
    groups: group_by_length(list_cuts(outcomes)),
    flagged: outcomes.filter(outcome => outcome.verdict is :flagged(_)),
    wheel_count: outcomes.size,
  }
}

fn list_cuts(outcomes: [Outcome]) -> List<Cut> {
  claim result == outcomes.flat_map(outcome => cuts_of(outcome))
  claim if every outcome in outcomes { outcome.is_evenly_split() } {
    result.sum(cut => cut.count) == outcomes.sum(outcome => spokes_to_order(outcome))
  }

  var cuts = List<Cut>()
  for outcome in outcomes {
    :buildable(left, right) = outcome.verdict else continue
    count = outcome.wheel.spokes / 2
    cuts.push(Cut { wheel: outcome.wheel.name, side: :left, count, spokes: left })
    cuts.push(Cut { wheel: outcome.wheel.name, side: :right, count, spokes: right })
  }

  cuts
}

fn group_by_length(cuts: [Cut]) -> List<Group> {
  claim every cut in cuts {
    any group in result { group.length == cut.spokes.stocked }
  }

  claim every group in result {
    group.cuts == cuts.filter(cut => cut.spokes.stocked == group.length)
      and not group.cuts.is_empty()
      and group.total == group.cuts.sum(cut => cut.count)
  }

  claim every i in 1..result.size { result[i - 1].length < result[i].length }
  claim result.sum(group => group.total) == cuts.sum(cut => cut.count)

  by_length = cuts.group_by(cut => cut.spokes.stocked)
  var groups =
    by_length.map((length, same) => Group { length, total: same.sum(cut => cut.count), cuts: same })
  proof sum_by_groups(cuts, cut => cut.spokes.stocked, by_length, cut => cut.count)
  prove groups.sum(group => group.total) == cuts.sum(cut => cut.count)
  groups.sort_by(group => group.length)
  groups
}

pub fn CutList.has_flags(self) -> Bool { not @flagged.is_empty() }

pub fn CutList.render(self) -> Text {
  var lines = List<Text>()
  for group in @groups {
    lines.push("{millimeters(group.length)}: {group.total.with_noun("spoke", "spokes")}")
    for cut in group.cuts {
      lines.push("  {cut.count} for {cut.wheel}, {cut.side.name} (needs {cut.spokes.needed} mm)")
    }

    lines.push("")
  }

  for outcome in @flagged {
    :flagged(flags) = outcome.verdict else panic("only flagged wheels are in this list")
    lines.push("CAN'T BUILD {outcome.wheel.name}")
    for flag in flags { lines.push("  {explain(flag, outcome.wheel)}") }
    lines.push("")
  }

  wheels = @wheel_count.with_noun("wheel", "wheels")
  buildable = @wheel_count - @flagged.size
  lines.push("{wheels}: {buildable.with_commas()} to build, {@flagged.size.with_commas()} flagged")

  // A name with a line break in it could otherwise pass for a line of the list.
  lines.map(line => printf.replace_control_chars(line) + "\n").join("")
}

fn explain(flag: Flag, wheel: Wheel) -> Text {
  match flag {
    :odd_spoke_count => "the spoke count, {wheel.spokes}, has to be even"
    :pattern(side, cross, fault) => {
      reason = explain_fault(fault, wheel.spokes, cross)
      "{side.name}: {lacing.pattern_name(cross)} with {wheel.spokes} spokes {reason}"
    }
    :no_hub(why) => "hub \"{wheel.hub}\" {explain_absence(why)}"
    :no_rim(why) => "rim \"{wheel.rim}\" {explain_absence(why)}"
    :misfit(side, :flange_too_large) => "{side.name}: the flange doesn't fit inside the rim"
    :misfit(side, :not_braced) => "{side.name}: the rim's holes are at or beyond this flange"
    :not_stocked(side, needed) =>
      "{side.name}: needs {needed} mm, and no stocked length is within tolerance"
  }
}

fn explain_fault(fault: lacing.Fault, spokes: lacing.SpokeCount, cross: lacing.Cross) -> Text {
  match fault {
    :too_steep => {
      degrees = lacing.degrees(spokes, cross).to_fixed(1)
      "makes an angle of {degrees}°, which has to be below {lacing.limit_degrees}°"
    }
    :unpaired => "can't be laced, since crossing needs a multiple of 4"
  }
}

fn explain_absence(why: Absence) -> Text {
  match why {
    :unknown => "isn't in the catalog"
    :unusable(problem) => "has no usable catalog entry: {problem}"
  }
}

fn millimeters(length: Length) -> Text { "{length.text().without_trailing_zeros()} mm" }
