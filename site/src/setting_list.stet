// A row with a slider for each setting: each bar's length, and each band's length and strength.
import ./bench
import ./design { Band, BandSetting, Bar, Setting }
import ./exhibit
import ./hand
import ./slider { Slider }

// The setting whose slider is in use. It's lit up with its bar or band, as is one that has just
// cured the bite.
var pointed: Setting? = none

fn is_lit(setting: Setting) -> Bool {
  @pointed == setting or (bench.last_rescue is :cured(cure) and cure.setting == setting)
}

pub live lit_bars = Bar.all.filter(bar => is_lit(:bar(bar)))

pub live lit_bands: List<Band> =
  BandSetting.all.filter(setting => is_lit(:band(setting))).map(setting => setting.band)

// The browser steps from the value that a slider shows, so a glide has to end before it does.
fn moves_a_slider(key: Str) -> Bool { key.starts_with("Arrow") or key.starts_with("Page") }

pub view SettingList() {
  <section>
    <h2>"Lengthen a bar " <small>"Bars are cartilage"</small></h2>
    for bar in Bar.all {
      <SettingRow
        setting={:bar(bar)}
        least={design.shortest}
        most={design.longest}
        is_held={hand.holding == some(:bar(bar))}
        is_refused={bench.refusal?.bar() == bar}
      />
    }
    <h2>"Tune a band " <small>"Bands are ligaments"</small></h2>
    for setting in BandSetting.all {
      <SettingRow
        setting={:band(setting)}
        least={setting.least}
        most={setting.most}
        step={setting.step}
        unit={setting.unit}
      />
    }
  </section>
}

view SettingRow(
  setting: Setting,
  least: Int,
  most: Int,
  step: Int = 1,
  unit: Str = "mm",
  is_held: Bool = false,
  is_refused: Bool = false,
) {
  current = exhibit.pictured_jaws.design.value_of(setting)

  <label
    class.pointed={is_lit(setting) or is_held}
    class.refused={is_refused}
    on.pointerenter={@pointed = setting}
    on.pointerleave={@pointed = none}
  >
    <span>{setting.label()}</span>
    <Slider
      aria-label={setting.label()}
      min={least}
      max={most}
      step={step}
      current={current}
      on.keydown={if moves_a_slider(event.key) { exhibit.end_glide() }}
      on.slide={hand.slide(setting, value)}
      on.leave={hand.leave_slider(setting)}
      on.cancel={hand.cancel_slider(setting)}
      on.focus={@pointed = setting}
      on.blur={@pointed = none}
    />
    <span class={if setting is :bar(_) { "length" } else { "tuning" }}>
      "{current} {unit}"
    </span>
  </label>
}
