// Hubs and rims, as the catalog describes them. Every measurement is in millimeters.
import json { Json }

// Ten meters is far beyond any wheel, and keeps the arithmetic finite.
pub type Diameter = F64 where 0.0 < it <= 10_000.0
pub type Distance = F64 where 0.0 <= it <= 10_000.0

// The right side is the drive side.
pub type Side = left | right

pub data Flange {
  flange_diameter: Diameter,  // of the circle through the centers of the spoke holes
  flange_offset: Distance,    // from the middle of the hub
}

pub data Hub { left: Flange, right: Flange, spoke_hole_diameter: Distance? = none }
pub Hub is Json

// A catalog that doesn't know the hole may leave it out, or give null.
pub fn Hub.spoke_hole(self) -> Distance { @spoke_hole_diameter else 2.6 }

pub data Rim { effective_diameter: Diameter }
pub Rim is Json

pub fn Hub.flange(self, side: Side) -> Flange {
  match side {
    :left => @left
    :right => @right
  }
}

// What the catalog says of a model.
pub type Listing<T> = listed(T) | absent(Absence)

// An unusable entry holds what's wrong with it, such as a measurement that's missing.
pub type Absence = unknown | unusable(Text)
