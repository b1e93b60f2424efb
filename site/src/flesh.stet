// How thick the bars and the bands are, and the sleeves of skin round them, in millimeters.
import ./design { Band, Tuning }

pub const sleeve_radius = 17.0
pub const bar_width = 19.0
const widest_sway = 10.0

// A band gets thinner as it's stretched.
pub fn girth(tuning: Tuning, band: Band, stretch: F64) -> F64 {
  at_rest = if band == :sling { 13.0 } else { 7.0 }
  at_rest / (1.0 + 2.0 * max(stretch, 0.0) / tuning.slack(band))
}

// How far a slack band waves to each side.
pub fn sway(stretch: F64) -> F64 { min(1.5 * max(-stretch, 0.0).sqrt(), widest_sway) }

// However taut or slack a band is, it's inside its sleeve. None can stretch 2 m in this tank.
pub proof fn sleeves_are_wide_enough(tuning: Tuning, band: Band, stretch: F64) {
  require stretch.abs() <= 2000.0

  claim bar_width / 2.0 < sleeve_radius
  claim sway(stretch).abs() + girth(tuning, band, stretch) / 2.0 < sleeve_radius
}
