// Decides, for one wheel, which spokes to use or why it can't be built.
import ./batch { Wheel }
import ./geometry { Build, Length }
import ./lacing { Cross }
import ./parts { Hub, Listing, Rim, Side }
import ./stock { Stock }

pub data Spokes { needed: Length, stocked: Length }

// A reason that a wheel can't be built.
pub type Flag =
  | odd_spoke_count
  | pattern(side: Side, cross: Cross, fault: lacing.Fault)
  | no_hub(parts.Absence)
  | no_rim(parts.Absence)
  | misfit(side: Side, reason: geometry.Misfit)
  | not_stocked(side: Side, needed: Length)

pub type Verdict = buildable(left: Spokes, right: Spokes) | flagged(List<Flag>)

// The pattern that the batch gives for a side.
spec fn pattern_of(wheel: Wheel, side: Side) -> Cross {
  if side is :left { wheel.left_cross } else { wheel.right_cross }
}

spec fn can_be_laced(wheel: Wheel) -> Bool {
  wheel.spokes % 2 == 0
    and lacing.fault(wheel.spokes, wheel.left_cross) is none
    and lacing.fault(wheel.spokes, wheel.right_cross) is none
}

spec fn build_of(wheel: Wheel, hub: Hub, rim: Rim) -> Build {
  Build { hub, rim, spokes: wheel.spokes, rim_offset: wheel.rim_offset else 0.0 }
}

pub fn judge(wheel: Wheel, hub: Listing<Hub>, rim: Listing<Rim>, stock: Stock) -> Verdict {
  // A flagged wheel always says why.
  claim if result is :flagged(reasons) { not reasons.is_empty() }

  // A pattern that can't be laced flags its wheel, by name, whatever else is wrong.
  claim every side: Side {
    if lacing.fault(wheel.spokes, wheel.cross(side)) is some(fault) {
      result is :flagged(reasons) and reasons.has(:pattern(side, wheel.cross(side), fault))
    }
  }

  // A wheel is only built with as many spokes on each side, chosen from stock by the rule.
  claim if result is :buildable(left, right) {
    wheel.spokes % 2 == 0
      and stock.choose(left.needed) == left.stocked
      and stock.choose(right.needed) == right.stocked
  }

  // Each side needs the length for its own flange and pattern, with the wheel's rim and offset.
  claim if result is :buildable(left, right) {
    can_be_laced(wheel)
      and hub is :listed(h)
      and rim is :listed(r)
      and build_of(wheel, h, r).spoke_length(:left, wheel.left_cross) == left.needed
      and build_of(wheel, h, r).spoke_length(:right, wheel.right_cross) == right.needed
  }

  // A good wheel is buildable.
  claim if can_be_laced(wheel)
      and hub is :listed(h)
      and rim is :listed(r)
      and build_of(wheel, h, r).spoke_length(:left, wheel.left_cross) returns left
      and build_of(wheel, h, r).spoke_length(:right, wheel.right_cross) returns right
      and stock.choose(left) is not none
      and stock.choose(right) is not none {
    result is :buildable(_, _)
  }

  // A wheel has each flag that's true of it, and no other.
  claim every flag: Flag {
    (result is :flagged(reasons) and reasons.has(flag)) == match flag {
      :odd_spoke_count => wheel.spokes % 2 == 1
      :pattern(side, cross, fault) =>
        cross == pattern_of(wheel, side) and lacing.fault(wheel.spokes, cross) == fault
      :no_hub(why) => hub == :absent(why)
      :no_rim(why) => rim == :absent(why)
      :misfit(side, reason) => can_be_laced(wheel)
        and hub is :listed(h)
        and rim is :listed(r)
        and build_of(wheel, h, r).spoke_length(side, pattern_of(wheel, side)) fails misfit
        and misfit == reason
      :not_stocked(side, needed) => can_be_laced(wheel)
        and hub is :listed(h)
        and rim is :listed(r)
        and build_of(wheel, h, r).spoke_length(side, pattern_of(wheel, side)) returns length
        and length == needed
        and stock.choose(needed) is none
    }
  }

  var flags = List<Flag>()
  if wheel.spokes % 2 != 0 { flags.push(:odd_spoke_count) }
  for side in [Side.left, Side.right] {
    cross = wheel.cross(side)
    if lacing.fault(wheel.spokes, cross) is some(fault) { flags.push(:pattern(side, cross, fault)) }
  }

  if hub is :absent(why) { flags.push(:no_hub(why)) }
  if rim is :absent(why) { flags.push(:no_rim(why)) }
  (:listed(hub_spec), :listed(rim_spec)) = (hub, rim) else return :flagged(flags)
  if not flags.is_empty() { return :flagged(flags) }

  rim_offset = wheel.rim_offset else 0.0
  build = Build { hub: hub_spec, rim: rim_spec, spokes: wheel.spokes, rim_offset }
  left = spokes_for(build, :left, wheel.left_cross, stock)
  right = spokes_for(build, :right, wheel.right_cross, stock)
  match (left, right) {
    (:found(on_left), :found(on_right)) => :buildable(on_left, on_right)
    (:flag(flag), :found(_)) | (:found(_), :flag(flag)) => :flagged([flag])
    (:flag(on_left), :flag(on_right)) => :flagged([on_left, on_right])
  }
}

type SideResult = found(Spokes) | flag(Flag)

fn spokes_for(build: Build, side: Side, cross: Cross, stock: Stock) -> SideResult {
  needed = build.spoke_length(side, cross) catch reason { return :flag(:misfit(side, reason)) }
  stocked = stock.choose(needed) else return :flag(:not_stocked(side, needed))
  :found(Spokes { needed, stocked })
}
