// A button for each ready-made design, with a picture of its bars and its trail.
import ./actions
import ./bench
import ./design { Bar }
import ./linkage
import ./species { Species }
import ./svg
import ./trail

pub view Gallery() {
  <div class="gallery">
    for kind in Species.all {
      <button
        class="plain"
        aria-label={kind.label}
        aria-pressed={bench.built_jaws.design == species.design_of(kind)}
        on.click={actions.perform(:choose_species(kind))}
      >
        <Thumbnail kind={kind}/>
        <strong>{kind.label}</strong>
        <small>{kind.habit}</small>
      </button>
    }
  </div>
}

view Thumbnail(kind: Species) {
  live jaws = kind.jaws()
  live now = @jaws.pose(linkage.middle_notch)

  <svg viewBox="340 100 800 580" aria-hidden="true">
    for tip in trail.tips {
      <polyline class="ghost-line" points={trail.path_of(@jaws, tip)}/>
    }
    for bar in Bar.all {
      <polyline points={svg.points([@now.at(bar.from), @now.at(bar.to)])}/>
    }
  </svg>
}
