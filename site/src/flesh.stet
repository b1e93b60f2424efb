// How thick the bars and the bands are, and the sleeves of skin round them, in millimeters.
import ./design { Band, Tuning }

pub const sleeve_radius = 17.0
pub const bar_width = 19.0
const widest_sway = 10.0

// The usual return band is 7 mm thick when it's slack, and the usual sling 13 mm.
fn slack_girth(stiffness: F64) -> F64 { 7.0 + (stiffness - 80.0) / 370.0 }

// A band gets thinner as it's stretched.
pub fn girth(tuning: Tuning, band: Band, stretch: F64) -> F64 {
  slack_girth(tuning.stiffness(band)) / (1.0 + 2.0 * max(stretch, 0.0) / tuning.slack(band))
}

// How far a slack band waves to each side. A thick one has less room for that in its sleeve.
pub fn sway(tuning: Tuning, band: Band, stretch: F64) -> F64 {
  room = sleeve_radius - 0.5 - slack_girth(tuning.stiffness(band)) / 2.0
  min(1.5 * max(-stretch, 0.0).sqrt(), min(widest_sway, room))
}

// However strong, taut or slack a band is, it's inside its sleeve. None can stretch 2 m in this
// tank.
pub proof fn sleeves_are_wide_enough(tuning: Tuning, band: Band, stretch: F64) {
  require stretch.abs() <= 2000.0

  claim bar_width / 2.0 < sleeve_radius
  claim sway(tuning, band, stretch).abs() + girth(tuning, band, stretch) / 2.0 < sleeve_radius
}
