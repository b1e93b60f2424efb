// The picture of the sponge.
import ./actions
import ./bite { sponge_radius }
import ./exhibit
import ./geometry { Point }
import ./hand
import ./pins
import ./prey

data Look { place: Point, tilt: F64 = -12.0, squeeze: F64 = 1.0, is_carried: Bool = false }

// How far the snap has got, for as long as it has any effect on the sponge.
live snap_ms: F64? = match exhibit.doing {
  :flying(_, ms) => ms
  :clenched(flight, _) => flight.end().ms
  else => none
}

live look = match (prey.outcome, @snap_ms) {
  (some(:knocked(touched, to)), some(ms)) if ms >= touched => Look { place: to, tilt: 150.0 }
  (some(:caught(touched, seat) | :slipped(touched, seat)), some(ms)) if ms >= touched =>
    carried(seat)
  else => Look { place: prey.home }
}

fn carried(seat: bite.Seat) -> Look {
  Look {
    place: seat.place(exhibit.now),
    tilt: seat.heading(exhibit.now),
    squeeze: min(0.8 + 0.2 * seat.room(exhibit.now) / (2.0 * sponge_radius), 1.0),
    is_carried: true,
  }
}

pub view Sponge() {
  <g
    class="sponge"
    class.afloat={not @look.is_carried and hand.holding is not some(:sponge)}
    style.translate="{@look.place.x}px {@look.place.y}px"
    style.rotate="{@look.tilt}deg"
    style.scale="{1.0 / @look.squeeze} {@look.squeeze}"
    tabindex="0"
    role="application"
    aria-label="Sponge"
    aria-description="Move it with the arrow keys."
    on.keydown={if pins.arrow(event) is some(shift) { actions.perform(:nudge_sponge(shift)) }}
  >
    <circle class="target" r="44"/>
    <g class="body">
      <rect x="-31" y="-27" width="62" height="54" rx="15"/>
      for (x, y, r) in [
        (-16, -12, 5), (3, -15, 3), (18, -7, 5), (-2, 2, 6), (-18, 11, 4), (13, 14, 4),
      ]
          key x {
        <circle class="hole" cx={x} cy={y} r={r}/>
      }
    </g>
  </g>
}
