// The picture of the whole model.
import ./design { Band, Bar }
import ./exhibit
import ./hand
import ./pose { tank_height, tank_width }
import ./ring { Ring }
import ./skeleton
import ./skin { Skin }
import ./water { Water }

pub view Tank(skin_percent: Int) {
  skin_opacity = F64(skin_percent) / 100.0

  <svg
    id="tank"
    viewBox="0 0 {tank_width} {tank_height}"
    role="group"
    aria-label="The shark"
    on.pointerdown={hand.press(event)}
    on.pointermove={hand.move(event)}
    on.pointerup={hand.lift(event)}
    on.pointercancel={hand.lose(event)}
  >
    <Water/>
    <Skin now={exhibit.now} opacity={skin_opacity}/>
    <Ring/>
    <skeleton.Teeth plan={exhibit.jaws.design} now={exhibit.now}/>
    // The works fade away as the skin over them turns solid.
    <g class="works" opacity={min(2.05 - 2.0 * skin_opacity, 1.0)}>
      for band in Band.all { <skeleton.Ligament band={band} now={exhibit.now}/> }
      for bar in Bar.all { <skeleton.Cartilage bar={bar} now={exhibit.now}/> }
    </g>
  </svg>
}
