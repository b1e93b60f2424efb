import test_tabs { BrowserTab, css, open_tab, wait }
import ./acting { open_design, set_slider }
import ./design { BandSetting, Design, Tuning }
import ./geometry { distance, distance_to_segment, polar }
import ./linkage
import ./reading { attribute_of, ends_of, read_point }
import ./samples { Tweak, tweaked, with_bands, with_pivot }
import ./species { Species }

with test_tabs

const path_commands = ascii_set("MLQT")

fn half_width(tab: BrowserTab, selector: Str) -> F64 {
  (attribute_of(tab, selector, "stroke-width").to_float() else panic("no width")) / 2.0
}

fn path_points(tab: BrowserTab, selector: Str) -> List<Point> {
  attribute_of(tab, selector, "d")
    .split(' ')
    .list()
    .map(word => read_point(word.trim_chars(path_commands)))
}

// Points along the middle of a band as it's drawn, which include the top of every wave.
fn course_of(tab: BrowserTab, band: Band) -> List<Point> {
  selector = "[data-band={band.name}]"
  transform = attribute_of(tab, selector, "transform")
  [shift, turn] = transform.split(' ').list() else panic("no turn")
  origin = read_point(shift.replace("translate(", "").replace(")", ""))
  heading = turn.replace("rotate(", "").replace(")", "").to_float() else panic("no heading")

  // The path is one Q curve, and then T curves, each of which reflects the last control point.
  points = path_points(tab, selector)
  var from = points[0], control = points[1], course = List<Point>()
  for to in points[2..] {
    for share in [0.0, 0.25, 0.5, 0.75, 1.0] {
      at = between(between(from, control, share), between(control, to, share), share)
      course.push(origin + polar(heading, at.x) + polar(heading + 90.0, at.y))
    }

    (from, control) = (to, to + (to - control))
  }

  course
}

// The bars and bands that are drawn with some part outside the skin's sleeves.
fn uncovered(tab: BrowserTab) -> List<Text> {
  (ends, radius) =
    (path_points(tab, "[data-flesh=sleeves]"), half_width(tab, "[data-flesh=sleeves]"))
  var names = List<Text>()
  for bar in Bar.all {
    room = radius - half_width(tab, "[data-bar={bar.name}] .edge")
    if not is_in_a_sleeve(ends_of(tab, bar), ends, room) { names.push(bar.name) }
  }

  for band in Band.all {
    room = radius - half_width(tab, "[data-band={band.name}]")
    if not is_in_a_sleeve(course_of(tab, band), ends, room) { names.push(band.name) }
  }

  names
}

fn is_in_a_sleeve(course: [Point], sleeve_ends: [Point], room: F64) -> Bool {
  sleeve_ends.chunks(2)
    .any(ends => course.all(at => distance_to_segment(at, ends[0], ends[1]) <= room))
}

fn uncovered_in_a_snap(plan: Design) -> List<Text> {
  tab = open_design(plan)
  tab.set_frame_rate(10)
  var names = uncovered(tab)
  tab.click("Snap")
  for _ in 0..6 {
    wait(300ms)
    names.append(uncovered(tab))
  }

  names
}

test "the skin covers every species' bars and bands, all through a snap" {
  expect uncovered_in_a_snap(species.design_of(each(Species.all))) == []
}

test "the skin covers a band that's as slack as can be, or is pegged in a far corner" {
  peg = each(design.Pivot.sling_peg, design.Pivot.return_peg)
  (x, y) = each((422, 298), (160, 120), (1060, 560))
  expect uncovered_in_a_snap(with_pivot(peg, x, y)) == []
}

test "the skin covers the bars and bands of invented jaws" (tweaks: [Tweak; 4], bands: Tuning) {
  set_time_limit(120s)
  shark = linkage.assemble(Design { ..tweaked(tweaks), bands }) catch _ { return }
  expect uncovered_in_a_snap(shark.design) == []
}

test "the skin covers the strongest bands, whether they're slack or taut" {
  expect uncovered_in_a_snap(with_bands(each(100, 500), 6000, each(100, 500), 1000)) == []
}

test "a band is drawn thicker for each step of its strength" {
  setting = each(BandSetting.sling_strength, BandSetting.return_strength)
  tab = open_tab("/")
  var thinner = 0.0
  for strength in setting.least..=setting.most by setting.step {
    set_slider(tab, setting.label, strength)
    drawn = half_width(tab, "[data-band={setting.band.name}]")
    expect drawn > thinner
    thinner = drawn
  }
}
