// What a full pull does, beside what it does for the goblin shark.
import ./actions
import ./bench
import ./geometry { Point }
import ./rescue
import ./snap { Snap }
import ./svg

const chart_width = 240.0
const chart_height = 52.0

live natural = snap.release(bench.goblin_shark, bench.goblin_shark.back)

pub view Figures() {
  (mine, usual) = (bench.full_snap, @natural)

  <section class="figures" aria-label="After a full pull">
    <dl>
      <div><Figure name="Thrust" amount={mine.thrust()} usual={usual.thrust()} unit=" mm"/></div>
      <div>
        <Figure
          name="Top speed"
          amount={mine.top_speed()}
          usual={usual.top_speed()}
          unit=" m/s"
          places={1}
        />
      </div>
      <div>
        <Figure
          name="Widest gape"
          amount={mine.widest_gape()}
          usual={usual.widest_gape()}
          unit="°"
        />
      </div>
      // This takes the focus when its button goes.
      <div class="shutting" tabindex="-1">
        if rescue.diagnose(bench.built_jaws, mine) is some(reason) {
          <dt>"Shuts"</dt>
          <dd class="amount">"never"</dd>
          <dd class="reason">{reason.words}</dd>
          <dd class="cure">
            <button class="small" on.click={actions.perform(:make_it_shut)}>"Make it shut"</button>
          </dd>
        } else {
          <Figure name="Shuts in" amount={mine.end().ms} usual={usual.end().ms} unit=" ms"/>
        }
      </div>
    </dl>
    <SpeedChart mine={mine}/>
  </section>
}

view Figure(name: Str, amount: F64, usual: F64, unit: Str, places: u8 = 0) {
  // Rounding first makes the difference agree with the figures that are shown.
  gain = amount.round_to(places) - usual.round_to(places)

  <dt>{name}</dt>
  <dd class="amount">"{amount.to_fixed(places)}{unit}"</dd>
  if gain != 0.0 {
    sign = if gain > 0.0 { "+" } else { "−" }
    <dd class="gain">"{sign}{gain.abs().to_fixed(places)} vs. goblin"</dd>
  } else {
    <dd class="note">"on a full pull"</dd>
  }
}

view SpeedChart(mine: Snap) {
  longest = max(mine.end().ms, @natural.end().ms)
  fastest = max(mine.top_speed(), @natural.top_speed())

  <figure>
    <figcaption>"Tooth speed, 0–{longest.to_fixed(0)} ms"</figcaption>
    <svg viewBox="0 0 {chart_width} {chart_height}" role="img" aria-label="Speed against time">
      <path class="axes" d="M0,0 V{chart_height} H{chart_width}"/>
      <polyline class="usual" points={curve(@natural, longest, fastest)}/>
      <polyline class="speed" points={curve(mine, longest, fastest)}/>
    </svg>
  </figure>
}

fn curve(flight: Snap, longest: F64, fastest: F64) -> Text {
  svg.points(flight.frames.map(frame => Point {
    x: chart_width * frame.ms / longest,
    y: chart_height * (1.0 - frame.speed / fastest),
  }))
}
