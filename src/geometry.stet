// Works out how long a spoke has to be.
import ./lacing { Cross, SpokeCount }
import ./parts { Flange, Hub, Rim, Side }

// Lengths are exact hundredths of a millimeter, so that a tie or the edge of a tolerance doesn't
// turn on a float's last bit.
pub type Millimeters = Decimal(2)
pub type Length = Millimeters where 0 <= it <= 100_000

// How far the rim's spoke holes are from its center line, in millimeters toward the left.
pub type RimOffset = F64 where -10_000.0 <= it <= 10_000.0

pub data Build { hub: Hub, rim: Rim, spokes: SpokeCount, rim_offset: RimOffset }

pub type Misfit =
  | flange_too_large  // the flange doesn't fit inside the rim
  | not_braced        // the rim's holes aren't between the flanges, so nothing holds it sideways

// Returns the distance along the axle from a side's flange to the rim's holes.
fn Build.bracing(self, side: Side) -> F64 {
  match side {
    :left => @hub.left.flange_offset - @rim_offset
    :right => @hub.right.flange_offset + @rim_offset
  }
}

// The claims pick a side's flange for themselves, so that they don't share a slip with the code.
spec fn flange_of(hub: Hub, side: Side) -> Flange {
  if side is :left { hub.left } else { hub.right }
}

spec fn hole_of(hub: Hub) -> F64 { hub.spoke_hole_diameter else 2.6 }

// The straight line from a spoke's hole in the flange to its hole in the rim, less half of the
// flange's hole. The axle is the third axis, and runs from the hub's middle toward that flange.
spec fn unrounded_length(build: Build, side: Side, cross: Cross) -> F64 {
  flange = flange_of(build.hub, side)
  angle = (F64(720 * cross) / F64(build.spokes)).to_radians()
  x = build.rim.effective_diameter / 2.0 - flange.flange_diameter / 2.0 * angle.cos()
  y = flange.flange_diameter / 2.0 * angle.sin()
  z = if side is :left {
    flange.flange_offset - build.rim_offset
  } else {
    flange.flange_offset + build.rim_offset
  }

  (x * x + y * y + z * z).sqrt() - hole_of(build.hub) / 2.0
}

// Returns the length of a side's spokes, from the inside of the elbow to the end of the thread.
pub fn Build.spoke_length(self, side: Side, cross: Cross) -> Length fails Misfit {
  claim if succeeds {
    Millimeters.from_float(unrounded_length(self, side, cross), :half_even) == result
  }

  // A side has a length unless its flange's holes reach the rim, or the rim's holes reach its
  // flange.
  spec flange = flange_of(@hub, side)
  spec outward_offset = if side is :left { @rim_offset } else { -@rim_offset }
  claim if flange.flange_diameter / 2.0 + hole_of(@hub) / 2.0 >= @rim.effective_diameter / 2.0 {
    fails :flange_too_large
  } else if outward_offset >= flange.flange_offset {
    fails :not_braced
  } else {
    succeeds
  }

  flange_radius = @hub.flange(side).flange_diameter / 2.0
  hole_radius = @hub.spoke_hole() / 2.0
  rim_radius = @rim.effective_diameter / 2.0
  if flange_radius + hole_radius >= rim_radius { fail Misfit.flange_too_large }

  bracing = @bracing(side)
  if bracing <= 0.0 { fail Misfit.not_braced }

  // The rim's hole is straight above the axle, and the hub's is turned away by the angle.
  angle = lacing.degrees(@spokes, cross).to_radians()
  up = rim_radius - flange_radius * angle.cos()
  across = flange_radius * angle.sin()
  between_holes = (up * up + across * across + bracing * bracing).sqrt()

  // The elbow rests on the edge of its hole, and not in the center.
  length = Millimeters.from_float(between_holes - hole_radius, :half_even)
    else panic("the parts' measurements are finite")
  Length.of(length) else panic("a flange that fits gives a length in range")
}
