// The energy in the elastic bands, and where they leave the jaws at rest.
import ./design { Band }
import ./geometry { distance }
import ./linkage { Linkage }
import ./pose { Notch, Pose }

// How many millimeters longer than its slack length a band is. It's negative for one that sags.
pub fn stretch(band: Band, now: Pose) -> F64 {
  distance(now.pivot(band.peg), now.joint(band.joint)) - band.slack
}

// In joules, by Hooke's law.
pub fn energy(now: Pose) -> F64 {
  Band.all.sum(band => {
    meters = max(stretch(band, now), 0.0) / 1000.0
    band.stiffness * meters * meters / 2.0
  })
}

// The first notch at which the bands stop pulling the jaws forward.
pub fn resting_notch(jaws: Linkage) -> Notch {
  claim jaws.back <= result <= jaws.front

  for notch in jaws.back..jaws.front {
    if energy(jaws.pose(notch + 1)) >= energy(jaws.pose(notch)) { return notch }
  }

  jaws.front
}
