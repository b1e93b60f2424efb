// The energy in the elastic bands, and where they leave the jaws at rest.
import ./design { Band, Tuning }
import ./geometry { distance }
import ./linkage { Linkage }
import ./pose { Notch, Pose }

// How many millimeters longer than its slack length a band is. It's negative for one that sags.
pub fn stretch(tuning: Tuning, band: Band, now: Pose) -> F64 {
  distance(now.pivot(band.peg), now.joint(band.joint)) - tuning.slack(band)
}

// In joules, by Hooke's law.
pub fn energy(tuning: Tuning, now: Pose) -> F64 {
  Band.all.sum(band => {
    meters = max(stretch(tuning, band, now), 0.0) / 1000.0
    tuning.stiffness(band) * meters * meters / 2.0
  })
}

// The first notch at which the bands stop pulling the jaws forward.
pub fn resting_notch(jaws: Linkage) -> Notch {
  claim jaws.back <= result <= jaws.front

  tuning = jaws.design.bands
  for notch in jaws.back..jaws.front {
    if energy(tuning, jaws.pose(notch + 1)) >= energy(tuning, jaws.pose(notch)) { return notch }
  }

  jaws.front
}
