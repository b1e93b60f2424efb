// Helps the page tests to read the page back. Nothing here changes it.
import test_tabs { BrowserTab, css, role }
import ./design { BandSetting, Bar, Design, Pivot, Spot }
import ./geometry { Point, distance }

pub fn read_point(text: Str) -> Point {
  (x, y) = text.cut(',')
  Point { x: x.to_float() else panic("no x"), y: y?.to_float() else panic("no y") }
}

pub fn attribute_of(tab: BrowserTab, selector: Str, name: Str) -> Text {
  tab.attribute(css(selector), name) else panic("that has no such attribute")
}

pub fn points_of(tab: BrowserTab, selector: Str) -> List<Point> {
  attribute_of(tab, selector, "points").split(' ').list().map(read_point)
}

pub fn ends_of(tab: BrowserTab, bar: Bar) -> List<Point> {
  points_of(tab, "[data-bar={bar.name}] .core")
}

// The length of each bar as it's drawn, to a tenth of a millimeter.
pub fn drawn_lengths(tab: BrowserTab) -> List<F64> {
  Bar.all.map(bar => {
    ends = ends_of(tab, bar)
    distance(ends[0], ends[1]).round_to(1)
  })
}

pub const goblin_lengths: List<F64> = [175.0, 195.0, 155.0, 130.0, 217.0, 127.0, 265.0]

pub fn hinge_of(tab: BrowserTab) -> Point { ends_of(tab, :swing_arm)[1] }

// The distance between the tips of the two jaws.
pub fn opening(tab: BrowserTab) -> F64 {
  distance(ends_of(tab, :upper_jaw)[1], ends_of(tab, :lower_jaw)[1])
}

pub fn place_of(tab: BrowserTab, label: Str) -> Point {
  transform = attribute_of(tab, "[aria-label='{label}']", "transform")
  read_point(transform.replace("translate(", "").replace(")", ""))
}

// Where the sponge is on a fresh page.
pub const sponge_start = Point { x: 905.0, y: 430.0 }

pub fn sponge_of(tab: BrowserTab) -> Point {
  style = attribute_of(tab, ".sponge", "style").cut_text("translate: ").1 else panic("no place")
  read_point(style.cut(';').0.replace("px", "").replace(" ", ","))
}

// The target by which a step or a question finds the slider with this label.
pub fn slider(label: Str) -> Text { role(:field, label) }

pub fn caption(tab: BrowserTab) -> Text { tab.texts(css(".caption")).join("") }

// Thrust, top speed, widest gape and time to shut.
pub fn figures(tab: BrowserTab) -> List<Text> { tab.texts(css(".amount")) }

pub fn marked_bars(tab: BrowserTab) -> List<Bar> {
  Bar.all.filter(bar => tab.count(css(".refused[data-bar={bar.name}]")) == 1)
}

// The labels of the sliders that are lit up, and then the names of the bars and bands that are.
pub fn lit(tab: BrowserTab) -> List<Text> {
  var names = tab.texts(css("label.pointed > span:first-child"))
  for band in design.Band.all {
    if tab.count(css(".halo.lit + [data-band={band.name}]")) == 1 { names.push(band.name) }
  }

  for bar in Bar.all {
    if tab.count(css(".lit[data-bar={bar.name}]")) == 1 { names.push(bar.name) }
  }

  names
}

// The whole design, measured from the drawing, with the bands as their sliders have them.
pub fn drawn_design(tab: BrowserTab) -> Design {
  var plan = design.goblin
  for pivot in Pivot.all {
    place = place_of(tab, pivot.label)
    plan.pivots[Int(pivot)] = Spot { x: whole(place.x), y: whole(place.y) }
  }

  spans = Bar.all.map(bar => {
    ends = ends_of(tab, bar)
    ends[1] - ends[0]
  })

  for i, span in spans { plan.bars[i] = whole(span.length()) }
  plan.upper_bend = whole(angle(spans[Int(Bar.cheek)], spans[Int(Bar.upper_jaw)]))
  plan.lower_bend = whole(angle(spans[Int(Bar.lever)] * -1.0, spans[Int(Bar.lower_jaw)]))
  for setting in BandSetting.all {
    value = tab.value(slider(setting.label)).to_int() else panic("that isn't a number")
    plan.bands = plan.bands.with_value(setting, value) else panic("a slider is off its scale")
  }

  plan
}

fn angle(from: Point, to: Point) -> F64 { geometry.turn(from.heading(), to.heading()) }

fn whole(measured: F64) -> Int {
  if not measured.is_near(measured.round(), 0.05) { panic("a measurement isn't a whole number") }
  measured.round().to_int_clamped()
}

// What's wrong with the drawing, by the rules that hold for any design at any moment.
pub fn flaws(tab: BrowserTab) -> List<Text> {
  var found = List<Text>()
  places = Map.of(design.pins, pin => (pin, place_of(tab, pin.label())))
  sliders = tab.texts(css(".length"))
  for bar in Bar.all {
    (from, to) = (places[bar.from], places[bar.to])
    if ends_of(tab, bar) != [from, to] { found.push("{bar.label} is off its pins") }
    if sliders[Int(bar)] != "{distance(from, to).round_to(1)} mm" {
      found.push("{bar.label} isn't as long as its slider says")
    }
  }

  hinge = places[:joint(:hinge)]
  for (joint, pivot) in [(design.Joint.knuckle, Pivot.snout), (:heel, :throat)] {
    if angle(places[:pivot(pivot)] - hinge, places[:joint(joint)] - hinge) <= 0.0 {
      found.push("{joint.label} is mirrored")
    }
  }

  marked = tab.texts(css("label.refused > span:first-child"))
  if marked != marked_bars(tab).map(bar => "{bar.label}") { found.push("The marks disagree") }
  words = caption(tab)
  named = Bar.all.filter(bar => words.starts_with("That won’t fit. The {bar.label.lower_ascii()} "))
  if marked != named.map(bar => "{bar.label}") {
    found.push("The caption disagrees with the marks")
  }

  found
}
