// A radial gate's geometry.
pub module

import math { pi }
import extra/dual { Elementary }
import /src/units/length { Length }

pub data Gate {
  sill_elevation: Length,
  width: Length,
  radius: Length,
  trunnion_height: Length,  // above the sill
} where width > 0, 0 < trunnion_height < radius

// An opening is the lip's height above the sill, and the lip stays on a circle about the trunnion.
pub fn Gate.can_open_to(self, opening: Length) -> Bool {
  opening >= 0 and opening - @trunnion_height <= @radius
}

// The depth of the jet below the lip, as a share of the opening, which is in metres.
//
// This is Henderson's fit to Toch's measurements. It ends where the lip is level with the trunnion
// and so is vertical. A higher lip keeps that value, which is a vertical sluice gate's.
pub fn Gate.contraction<T: Elementary>(self, opening: T) -> T {
  drop = F64(@trunnion_height) - opening
  cosine = if drop.real() > 0.0 { drop / F64(@radius) } else { drop * 0.0 }
  right_angles = cosine.acos() / (pi / 2.0)
  1.0 - 0.75 * right_angles + 0.36 * right_angles * right_angles
}
