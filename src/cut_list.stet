// Writes the cut list: the spokes grouped by length, and then the wheels that can't be built.
import printf
import ./batch { Wheel }
import ./geometry { Length }
import ./lacing
import ./parts { Absence, Side }
import ./plan { Flag, Spokes, Verdict }

pub data Outcome { wheel: Wheel, verdict: Verdict }

// The spokes for one side of one wheel.
data Cut { wheel: Text, side: Side, count: Int, spokes: Spokes }

pub fn flagged_count(outcomes: [Outcome]) -> Int {
  outcomes.count(outcome => outcome.verdict is :flagged(_))
}

pub fn render(outcomes: [Outcome]) -> Text {
  var lines = List<Text>()
  cuts = cuts_by_length(outcomes)
  for group in cuts.chunks_by(cut => cut.spokes.stocked) {
    total = group.sum(cut => cut.count)
    lines.push("{millimeters(group[0].spokes.stocked)}: {total.with_noun("spoke", "spokes")}")
    for cut in group {
      lines.push("  {cut.count} for {cut.wheel}, {cut.side.name} (needs {cut.spokes.needed} mm)")
    }

    lines.push("")
  }

  for outcome in outcomes {
    :flagged(flags) = outcome.verdict else continue
    lines.push("CAN'T BUILD {outcome.wheel.name}")
    for flag in flags { lines.push("  {explain(flag, outcome.wheel)}") }
    lines.push("")
  }

  flagged = flagged_count(outcomes)
  wheels = outcomes.size.with_noun("wheel", "wheels")
  buildable = outcomes.size - flagged
  lines.push("{wheels}: {buildable.with_commas()} to build, {flagged.with_commas()} flagged")

  // A name with a line break in it could otherwise pass for a line of the list.
  lines.map(line => printf.replace_control_chars(line) + "\n").join("")
}

// Returns the shortest first, and those of one length in the batch's order.
fn cuts_by_length(outcomes: [Outcome]) -> List<Cut> {
  var cuts = List<Cut>()
  for outcome in outcomes {
    :buildable(left, right) = outcome.verdict else continue
    count = outcome.wheel.spokes / 2
    cuts.push(Cut { wheel: outcome.wheel.name, side: :left, count, spokes: left })
    cuts.push(Cut { wheel: outcome.wheel.name, side: :right, count, spokes: right })
  }

  cuts.sort_by(cut => cut.spokes.stocked)
  cuts
}

fn explain(flag: Flag, wheel: Wheel) -> Text {
  match flag {
    :odd_spoke_count => "the spoke count, {wheel.spokes}, has to be even"
    :pattern(side, cross, fault) => {
      reason = explain_fault(fault, wheel.spokes, cross)
      "{side.name}: {lacing.pattern_name(cross)} with {wheel.spokes} spokes {reason}"
    }
    :no_hub(why) => "hub \"{wheel.hub}\" {explain_absence(why)}"
    :no_rim(why) => "rim \"{wheel.rim}\" {explain_absence(why)}"
    :misfit(side, :flange_too_large) => "{side.name}: the flange doesn't fit inside the rim"
    :misfit(side, :not_braced) => "{side.name}: the rim's holes are at or beyond this flange"
    :not_stocked(side, needed) =>
      "{side.name}: needs {needed} mm, and no stocked length is within tolerance"
  }
}

fn explain_fault(fault: lacing.Fault, spokes: lacing.SpokeCount, cross: lacing.Cross) -> Text {
  match fault {
    :too_steep => {
      degrees = lacing.degrees(spokes, cross).to_fixed(1)
      "makes an angle of {degrees}°, which has to be below {lacing.limit_degrees}°"
    }
    :unpaired => "can't be laced, since crossing needs a multiple of 4"
  }
}

fn explain_absence(why: Absence) -> Text {
  match why {
    :unknown => "isn't in the catalog"
    :unusable(problem) => "has no usable catalog entry: {problem}"
  }
}

fn millimeters(length: Length) -> Text { "{length.text().without_trailing_zeros()} mm" }
