// Works out how long a spoke has to be.
import ./lacing { Cross, SpokeCount }
import ./parts { Hub, Rim, Side }

// Lengths are exact hundredths of a millimeter, so that a tie or the edge of a tolerance doesn't
// turn on a float's last bit.
pub type Millimeters = Decimal(2)
pub type Length = Millimeters where 0 <= it <= 100_000

// How far the rim's spoke holes are from its center line, in millimeters toward the left.
pub type RimOffset = F64 where -10_000.0 <= it <= 10_000.0

pub data Build { hub: Hub, rim: Rim, spokes: SpokeCount, rim_offset: RimOffset }

pub type Misfit =
  | flange_too_large  // the flange doesn't fit inside the rim
  | not_braced        // the rim's holes aren't between the flanges, so nothing holds it sideways

// Returns the distance along the axle from a side's flange to the rim's holes.
fn Build.bracing(self, side: Side) -> F64 {
  match side {
    :left => @hub.left.flange_offset - @rim_offset
    :right => @hub.right.flange_offset + @rim_offset
  }
}

// Returns the length of a side's spokes, from the inside of the elbow to the end of the thread.
pub fn Build.spoke_length(self, side: Side, cross: Cross) -> Length fails Misfit {
  flange_radius = @hub.flange(side).flange_diameter / 2.0
  hole_radius = @hub.spoke_hole_diameter / 2.0
  rim_radius = @rim.effective_diameter / 2.0
  if flange_radius + hole_radius >= rim_radius { fail Misfit.flange_too_large }

  bracing = @bracing(side)
  if bracing <= 0.0 { fail Misfit.not_braced }

  // The rim's hole is straight above the axle, and the hub's is turned away by the angle.
  angle = lacing.degrees(@spokes, cross).to_radians()
  up = rim_radius - flange_radius * angle.cos()
  across = flange_radius * angle.sin()
  between_holes = (up * up + across * across + bracing * bracing).sqrt()

  // The elbow rests on the edge of its hole, and not in the center.
  length = Millimeters.from_float(between_holes - hole_radius, :half_even)
    else panic("the parts' measurements are finite")
  Length.of(length) else panic("a flange that fits gives a length in range")
}
