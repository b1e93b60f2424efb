// A slider for the length of each bar, and for the length and the strength of each band.
import ./bench
import ./design { Band, Bar, Knob, Slider }
import ./exhibit
import ./hand
import ./range { Range }

// The slider that's in use. It's lit up with its bar or band, as is one that has just cured the
// bite.
var pointed: Slider? = none

fn is_lit(slider: Slider) -> Bool {
  @pointed == slider or (bench.last_rescue is :cured(cure) and cure.slider == slider)
}

pub live lit_bars = Bar.all.filter(bar => is_lit(:bar(bar)))
pub live lit_bands: List<Band> = Knob.all.filter(knob => is_lit(:knob(knob))).map(knob => knob.band)

// The browser steps from the value that a slider shows, so a glide has to end before it does.
fn moves_a_slider(key: Str) -> Bool { key.starts_with("Arrow") or key.starts_with("Page") }

pub view Lengths() {
  <section>
    <h2>"Lengthen a bar " <small>"Bars are cartilage"</small></h2>
    for bar in Bar.all {
      <Row
        slider={:bar(bar)}
        least={design.shortest}
        most={design.longest}
        is_held={hand.holding == some(:bar(bar))}
        is_refused={bench.refusal?.bar() == bar}
      />
    }
    <h2>"Tune a band " <small>"Bands are ligaments"</small></h2>
    for knob in Knob.all {
      <Row
        slider={:knob(knob)}
        least={knob.least}
        most={knob.most}
        step={knob.step}
        unit={knob.unit}
      />
    }
  </section>
}

view Row(
  slider: Slider,
  least: Int,
  most: Int,
  step: Int = 1,
  unit: Str = "mm",
  is_held: Bool = false,
  is_refused: Bool = false,
) {
  setting = exhibit.pictured_jaws.design.setting(slider)

  <label
    class.pointed={is_lit(slider) or is_held}
    class.refused={is_refused}
    on.pointerenter={@pointed = slider}
    on.pointerleave={@pointed = none}
  >
    <span>{slider.label()}</span>
    <Range
      aria-label={slider.label()}
      min={least}
      max={most}
      step={step}
      setting={setting}
      on.keydown={if moves_a_slider(event.key) { exhibit.end_glide() }}
      on.slide={hand.slide(slider, value)}
      on.leave={hand.leave_slider(slider)}
      on.cancel={hand.cancel_slider(slider)}
      on.focus={@pointed = slider}
      on.blur={@pointed = none}
    />
    <span class={if slider is :bar(_) { "length" } else { "tuning" }}>
      "{setting} {unit}"
    </span>
  </label>
}
