// A slider for the length of each bar.
import ./bench
import ./design { Bar, Length }
import ./hand

// The bar whose slider is in use, which is lit up in the tank.
pub var pointed: Bar? = none

pub view Lengths() {
  <section>
    <h2>"Lengthen a bar"</h2>
    for bar in Bar.all { <Slider bar={bar}/> }
  </section>
}

view Slider(bar: Bar) {
  length: Int = bench.jaws.design.bars[Int(bar)]

  <label
    class.pointed={@pointed == bar or hand.holding == some(:bar(bar))}
    class.refused={bench.refusal?.bar == bar}
    on.pointerenter={@pointed = bar}
    on.pointerleave={@pointed = none}
  >
    <span>{bar.label}</span>
    // A browser may send no change event once a refused length has been set back.
    <input
      type="range"
      aria-label={bar.label}
      min={design.shortest}
      max={design.longest}
      value={length}
      on.input={if Length.of(value) is some(wanted) { hand.slide(bar, wanted) }}
      on.change={hand.leave_slider(bar)}
      on.pointerup={hand.leave_slider(bar)}
      on.pointercancel={hand.leave_slider(bar)}
      on.focus={@pointed = bar}
      on.blur={@pointed = none}
    />
    <span class="length">"{length} mm"</span>
  </label>
}
