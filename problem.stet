// The reasons that input is refused.

import ./polygon { Point }
import ./rules { is_within_limits }

// The geometry multiplies up to four lengths together, so they're kept within this factor of 1.
// Any further out, a product could overflow or vanish.
pub const largest_number = 1e50

// This is false for a NaN.
pub fn is_in_range(point: Point) -> Bool {
  claim result == is_within_limits(point)

  [point.x, point.y, point.z].all(number => number.abs() <= largest_number)
}

// A Text is the label of the panel at fault.
pub type Problem =
  | corner_out_of_range(Text)
  | no_area(Text)
  | not_flat(Text, F64)  // It holds the distance of the corner that's furthest from the plane.
  | not_convex(Text)
  | bad_tolerance(F64)  // It holds the least tolerance that these panels allow.
  | unknown_label(Text)
  | shared_label(Text)  // One panel was asked for, and several have this label.
  | bad_light
  | lamp_on_panel(Text)        // Another panel keeps it from being moved to this one's front.
  | bad_light_in_sample(Size)  // These three hold the sample's position in the series.
  | bad_weight_in_sample(Size)
  | lamp_on_panel_in_sample(Size, Text)

const light_fault = "has a coordinate that isn't within ±1e50, or a direction of no length"
const lamp_fault = "and too close to another, so move the lamp clear of them"

Problem is Shown {
  fn text(self) -> Text {
    match self {
      :corner_out_of_range(label) => "panel '{label}' has a coordinate that isn't within ±1e50"
      :no_area(label) => "panel '{label}' encloses no area, or is thinner than the tolerance"
      :not_flat(label, distance) =>
        "panel '{label}' has a corner {distance} from its plane, which is over the tolerance"
      :not_convex(label) => "panel '{label}' isn't convex, or its corners are out of order"
      :bad_tolerance(least) => "the tolerance has to be from {least} to 1e50"
      :unknown_label(label) => "no panel is labeled '{label}'"
      :shared_label(label) => "the label '{label}' is shared, so it doesn't name just one panel"
      :bad_light => "the light {light_fault}"
      :lamp_on_panel(label) => "the lamp is on panel '{label}' {lamp_fault}"
      :bad_light_in_sample(at) => "the light of sample {at} {light_fault}"
      :bad_weight_in_sample(at) => "the weight of sample {at} isn't from 0 to 1e50"
      :lamp_on_panel_in_sample(at, label) =>
        "the lamp of sample {at} is on panel '{label}' {lamp_fault}"
    }
  }
}
