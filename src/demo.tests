// What hosts/c/courier.c gives the library, since the owner's cases are set in its terms.

import ./air { Celsius, Climate, Percent }
import ./breaches { Limits }
import ./packing { Layer, Material, Thickness }
import ./samples

pub fn plywood(thickness_mm: Thickness) -> Layer {
  Layer { material: Material { ..samples.plywood, buffering: 1.6 }, thickness_mm }
}

pub fn foam(thickness_mm: Thickness) -> Layer { Layer { material: samples.foam, thickness_mm } }

pub const limits = Limits {
  ..samples.limits,
  min_celsius: 15.0,
  max_celsius: 25.0,
  max_swelling_percent: 0.05,
  max_bow_mm: 0.5,
}

pub fn climate(celsius: Celsius, humidity_percent: Percent) -> Climate {
  Climate { celsius, humidity_percent, pressure_hpa: 1013.0 }
}
