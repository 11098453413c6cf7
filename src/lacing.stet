// Which cross patterns can be laced with a given number of spokes.

// The spokes in a whole wheel. Each side has half of them.
pub type SpokeCount = Int where 1 <= it <= 1_000

// How many other spokes each spoke crosses. 0 is radial.
pub type Cross = Int where 0 <= it <= 1_000

// At 90° a spoke lies along the flange's edge, and beyond that it would wrap around the hub.
pub const limit_degrees = 90

pub type Fault =
  | too_steep  // the angle isn't below the limit
  | unpaired   // crossed spokes come in pairs, one leading and one trailing

// Returns the angle at the axle between a spoke's hole in the hub and its hole in the rim. Each
// cross moves a spoke along by one hole of its flange, which has half of the wheel's spokes.
pub fn degrees(spokes: SpokeCount, cross: Cross) -> F64 { F64(720 * cross) / F64(spokes) }

// Returns why a side can't be laced in this pattern, or none if it can.
pub fn fault(spokes: SpokeCount, cross: Cross) -> Fault? {
  claim (result is none) == (720 * cross < 90 * spokes and (cross == 0 or spokes % 4 == 0))

  // The angle is blamed exactly when it isn't below the limit.
  claim (result is some(:too_steep)) == (720 * cross >= 90 * spokes)

  // No spoke wraps around the hub: it ends less than a quarter of its flange's holes away.
  claim if result is none { 4 * cross < spokes.ceil_div(2) }

  // This compares whole numbers, so that an angle that's exactly at the limit can't slip under it.
  if 720 * cross >= limit_degrees * spokes { return :too_steep }
  if cross > 0 and spokes % 4 != 0 { return :unpaired }
  none
}

pub fn pattern_name(cross: Cross) -> Text {
  if cross == 0 { "radial" } else { "{cross}-cross" }
}
