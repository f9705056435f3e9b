// Setups that several tests use.
import ./setup { FocalLength, Holder, Lens, Name, Setup, Width }

pub fn lens(
  name: Name,
  park_um: Int,
  width_um: Width = 10,
  focal_length_um: FocalLength = 100,
) -> Lens {
  Lens { name, focal_length_um, width_um, park_um }
}

// A rail from 0 to 1,000, with a clearance of 5.
pub fn rail(lenses: [Lens]) -> Setup {
  Setup { travel_min_um: 0, travel_max_um: 1000, clearance_um: 5, lenses: copy lenses }
}

// The same rail, with an object 20 wide that parks at 10, and a screen 40 wide that parks at 990.
pub fn lit_rail(lenses: [Lens]) -> Setup {
  Setup {
    ..rail(lenses),
    object: Holder { width_um: 20, park_um: 10 },
    screen: Holder { width_um: 40, park_um: 990 },
  }
}
