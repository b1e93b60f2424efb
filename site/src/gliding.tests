// The glide into a species, as the page shows it.
import test_tabs { BrowserTab, css, open_tab, wait }
import ./acting { grab, link_to, move_to, open_design, set_slider }
import ./design { goblin }
import ./geometry { Point }
import ./reading { drawn_design, figures, flaws, place_of, slider, sponge_start }
import ./samples { high_ear, with_bands, with_bar }
import ./species { design_of }

with test_tabs

fn open_gallery(plan: design.Design = goblin) -> BrowserTab {
  tab = open_design(plan)
  tab.click("Strange jaws")
  tab
}

fn swing_arm(tab: BrowserTab) -> Int {
  tab.value(slider("Swing arm")).to_int() else panic("that isn't a number")
}

fn chosen(tab: BrowserTab) -> List<Text> { tab.texts(css(".gallery [aria-pressed=true] strong")) }

test "the Harpoon is chosen at once, and its jaws take half a second at any playback speed" {
  tab = open_gallery()
  tab.click(each("Real time", "Slow", "Very slow"))
  tab.click("Harpoon")
  expect figures(tab) == ["409 mm", "3.6 m/s", "59°", "247 ms"] and chosen(tab) == ["Harpoon"]
  expect tab.address() == link_to(design_of(:harpoon))
  expect drawn_design(tab) == goblin

  wait(250ms)
  ear = place_of(tab, "Ear pivot")
  expect 217 <= swing_arm(tab) <= 222 and 601.0 <= ear.x <= 606.0 and 160.0 <= ear.y <= 164.0
  expect figures(tab) == ["409 mm", "3.6 m/s", "59°", "247 ms"] and flaws(tab) == []
  wait(230ms)
  expect swing_arm(tab) < 269
  wait(40ms)
  expect swing_arm(tab) == 269 and place_of(tab, "Ear pivot") == Point { x: 652.0, y: 131.0 }
  expect drawn_design(tab) == design_of(:harpoon)
}

test "a glide is over in time on a slow screen too" {
  tab = open_gallery()
  tab.set_frame_rate(5)
  tab.click("Harpoon")
  wait(720ms)
  expect drawn_design(tab) == design_of(:harpoon)
}

test "Undo in a glide brings the goblin shark back for good, and Redo doesn't glide" {
  tab = open_gallery()
  tab.click("Harpoon")
  wait(250ms)
  tab.click("Undo")
  expect drawn_design(tab) == goblin
  wait(1s)
  expect drawn_design(tab) == goblin and tab.is_disabled("Undo")
  tab.click("Redo")
  expect swing_arm(tab) == 269 and drawn_design(tab) == design_of(:harpoon)
}

test "a second species glides from the first, and each is a step to undo" {
  tab = open_gallery()
  tab.click("Harpoon")
  wait(250ms)
  tab.click("Dredger")
  expect drawn_design(tab) == design_of(:harpoon)
  wait(400ms)
  expect 112 < swing_arm(tab) < 175
  wait(200ms)
  expect swing_arm(tab) == 112 and figures(tab) == ["237 mm", "2.7 m/s", "48°", "206 ms"]
  tab.click("Undo")
  expect drawn_design(tab) == design_of(:harpoon)
  tab.click("Undo")
  expect drawn_design(tab) == goblin and tab.is_disabled("Undo")
}

test "a slider that's moved in a glide edits the species" {
  tab = open_gallery()
  tab.click("Harpoon")
  wait(250ms)
  set_slider(tab, "Lower jaw", 270)
  expect drawn_design(tab) == with_bar(:lower_jaw, 270, of: design_of(:harpoon))
  tab.press("enter")
  expect tab.address().ends_with("-269-261-137-129-286-233-270-10-0-313-2300-200-80")
  expect figures(tab)[3] == "252 ms"
  tab.click("Undo")
  expect drawn_design(tab) == design_of(:harpoon) and tab.value(slider("Lower jaw")) == "255"
}

test "from a tuned shark only the bands glide, and it shuts from the first moment" {
  tab = open_gallery()
  set_slider(tab, "Sling length", 380)
  set_slider(tab, "Sling strength", 4600)
  expect tab.is_visible("Make it shut")
  tab.click("Goblin shark")
  expect figures(tab)[3] == "216 ms" and not tab.is_visible("Make it shut")

  var last = with_bands(380, 4600, 200, 80)
  expect drawn_design(tab) == last
  for _ in 0..4 {
    wait(100ms)
    shown = drawn_design(tab)
    (length, strength) = (shown.bands.sling_length, shown.bands.sling_strength)
    expect 313 < length < last.bands.sling_length and 2300 < strength < last.bands.sling_strength
    expect shown == with_bands(length, strength, 200, 80)
    last = shown
  }

  wait(200ms)
  expect drawn_design(tab) == goblin
  tab.click("Undo")
  expect drawn_design(tab) == with_bands(380, 4600, 200, 80)
}

test "a link that's copied in a glide is the species'" {
  tab = open_gallery()
  tab.click("Uppercut")
  wait(100ms)
  tab.click("Copy link")
  expect (tab.copied() else "").ends_with(
    "jaws=550-189-621-145-387-434-843-175-248-409-130-203-181-129-235-83-273-49-0-313-2300-200-80"
  )
  expect 130 < swing_arm(tab) < 175
}

test "with reduced motion there's no glide" {
  tab = open_gallery()
  tab.set_reduced_motion(true)
  tab.click("Dredger")
  expect swing_arm(tab) == 112 and drawn_design(tab) == design_of(:dredger)
}

test "choosing the species on show adds no step, and neither starts a glide nor ends one" {
  tab = open_gallery()
  tab.click("Goblin shark")
  expect drawn_design(tab) == goblin and tab.is_disabled("Undo")
  tab.click("Harpoon")
  wait(250ms)
  tab.click("Harpoon")
  expect 217 <= swing_arm(tab) <= 222
  wait(270ms)
  expect drawn_design(tab) == design_of(:harpoon)
  tab.click("Undo")
  expect drawn_design(tab) == goblin and tab.is_disabled("Undo")
}

test "from jaws whose straight way doesn't fit, every frame is sound, and the species arrives" {
  set_time_limit(120s)
  kind = each(species.Species.harpoon, :dredger)
  tab = open_gallery(high_ear)
  tab.click(kind.label)
  for _ in 0..35 {
    expect flaws(tab) == [] and reading.marked_bars(tab) == []
    wait(16ms)
  }

  expect drawn_design(tab) == design_of(kind)
  tab.click("Undo")
  expect drawn_design(tab) == high_ear and tab.is_disabled("Undo")
}

// Whatever is drawn from the design, apart from the ring.
fn picture(tab: BrowserTab) -> List<Text> {
  parts: List<(Text, Text)> = [
    (".path.upper_tip", "points"),
    (".path.lower_tip", "points"),
    (".flash.upper_tip:has(+ polyline)", "transform"),
    ("[data-flesh=sleeves]", "d"),
    ("[data-flesh=lower_pouch]", "d"),
    (".teeth + .teeth", "d"),
    ("[data-band=sling]", "stroke-width"),
  ]

  parts.map(((selector, name)) => reading.attribute_of(tab, selector, name))
}

test "the skin, the trail, the teeth and the bands go along, and end as a link would show them" {
  tab = open_gallery(with_bands(250, 6000, 200, 80))
  first = picture(tab)
  tab.click("Dredger")
  expect picture(tab) == first
  wait(250ms)
  (midway, plan) = (picture(tab), drawn_design(tab))
  wait(270ms)
  last = picture(tab)
  for i, part in midway { expect part != first[i] and part != last[i] }
  expect midway[..3] == picture(open_gallery(plan))[..3]
  expect last == picture(open_gallery(design_of(:dredger)))
}

test "jaws that are in mid-bite glide from where they are, and the bite doesn't count" {
  tab = open_gallery()
  tab.click("Snap")
  wait(1300ms)
  in_flight = reading.hinge_of(tab)
  expect reading.caption(tab) == "Snap!"
  tab.click("Harpoon")
  expect reading.hinge_of(tab) == in_flight
  wait(520ms)
  expect picture(tab) == picture(open_gallery(design_of(:harpoon)))
  expect reading.caption(tab).starts_with("Pull the green ring")
}

type Interruption = key(target: Text, keys: Text) | refused_edit | dare | drag(target: Text)

fn interrupt(tab: BrowserTab, how: Interruption) {
  match how {
    :key(target, keys) => tab.press_in(target, keys)
    :refused_edit => set_slider(tab, "Cheek bar", 40)
    :dare => {
      tab.click("Dares")
      tab.click(css("li:last-child button"))
    }
    :drag(target) => {
      from = if target == "Sponge" { sponge_start } else { place_of(tab, target) }
      grab(tab, from.x.round(), from.y.round())
      move_to(tab, from.x.round() - 10.0, from.y.round())
    }
  }
}

// What's on show straight after an interruption, a second later, and after an Undo.
fn aftermath(pause: Duration, how: Interruption) -> List<(design.Design, Point, Text)> {
  tab = open_gallery()
  tab.click("Dredger")
  wait(pause)
  interrupt(tab, how)
  at_once = (drawn_design(tab), reading.hinge_of(tab), reading.caption(tab))
  if how is :drag(_) { tab.pointer_up() }
  tab.set_frame_rate(4)
  wait(4s)
  later = (drawn_design(tab), reading.hinge_of(tab), reading.caption(tab))
  tab.press_in("Snap", "ctrl+z")
  wait(2s)
  undone = (drawn_design(tab), reading.hinge_of(tab), reading.caption(tab))
  tab.close()
  [at_once, later, undone]
}

test "a key or a control that ends a glide acts just as it would after the glide" {
  set_time_limit(120s)
  how: Interruption = each(
    :key("Snap", "enter"),
    :key("Snap", "ctrl+z"),
    :key("Snap", "ctrl+shift+z"),
    :key("Ear pivot", "down"),
    :key("Lower teeth", "up"),
    :key("Ring", "left"),
    :key(slider("Swing arm"), "right"),
    :key(slider("Lower jaw"), "pagedown"),
    :refused_edit,
    :dare,
  )

  expect aftermath(250ms, how) == aftermath(1s, how)
}

test "a grab in the tank ends a glide, and acts just as it would after the glide" {
  set_time_limit(120s)
  how = Interruption.drag(each("Ear pivot", "Knuckle", "Ring", "Sponge"))
  expect aftermath(250ms, how) == aftermath(1s, how)
}

test "nothing else ends a glide" {
  (target, keys) = each(
    ("Very slow", "enter"),
    ("Skin", "right"),
    ("Strange jaws", "right"),
    ("Sponge", "left"),
    ("Snap", "escape"),
    (slider("Swing arm"), "tab"),
  )

  tab = open_gallery()
  tab.click("Harpoon")
  wait(200ms)
  tab.press_in(target, keys)
  expect 175 < swing_arm(tab) < 269
  wait(320ms)
  expect drawn_design(tab) == design_of(:harpoon)
}
