// The picture of the whole model.
import ./bench
import ./design { Band, Bar }
import ./display
import ./exhibit
import ./hand
import ./pins { Pins }
import ./pose { tank_height, tank_width }
import ./ring { Ring }
import ./setting_list
import ./skeleton
import ./skin { Skin }
import ./sponge { Sponge }
import ./trail { Trail }
import ./water { Water }

pub view Tank() {
  skin_opacity = F64(display.skin_percent) / 100.0
  has_mark = bench.refusal is not none or bench.last_rescue is :cured(_)

  // Only the tank acts on the pointer, and sight.stet finds what it's on from the drawing.
  <svg
    id="tank"
    viewBox="0 0 {tank_width} {tank_height}"
    role="group"
    aria-label="The shark"
    on.pointerdown={hand.press(event)}
    on.pointermove={hand.move(event)}
    on.pointerover={hand.hover(event)}
    on.pointerleave={hand.leave_tank()}
    on.pointerup={hand.lift(event)}
    on.pointercancel={hand.lose(event)}
  >
    <Water/>
    <Skin now={exhibit.now} opacity={skin_opacity}/>
    <Trail/>
    <Ring/>
    <Sponge/>
    <skeleton.Teeth plan={exhibit.pictured_jaws.design} now={exhibit.now}/>
    // The works fade away as the skin over them turns solid, unless there's a mark on them to see.
    <g class="works" opacity={if has_mark { 1.0 } else { min(2.05 - 2.0 * skin_opacity, 1.0) }}>
      for band in Band.all {
        <skeleton.Ligament
          band={band}
          tuning={exhibit.pictured_jaws.design.bands}
          now={exhibit.now}
          is_lit={setting_list.lit_bands.has(band)}
        />
      }
      for bar in Bar.all {
        <skeleton.Cartilage
          bar={bar}
          now={exhibit.now}
          is_lit={setting_list.lit_bars.has(bar)}
          is_refused={bench.refusal?.bar() == bar}
        />
      }
      <Pins/>
    </g>
  </svg>
}
