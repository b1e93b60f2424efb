import test_tabs { BrowserTab, open_tab, wait }
import ./acting { link_to, set_slider }
import ./linkage
import ./reading { drawn_lengths, figures, goblin_lengths, marked_bars, place_of }
import ./samples { with_bar }

with test_tabs

test "a design survives a reload, with nothing to undo" {
  tab = open_tab("/")
  set_slider(tab, "Hanger", 210)
  wait(1s)
  tab.reload()
  expect drawn_lengths(tab)[1] == 210.0 and tab.is_disabled("Undo")
}

test "a reload straight after a run of key presses keeps them all" {
  tab = open_tab("/")
  for _ in 0..20 {
    wait(200ms)
    tab.press_in("Sling peg", "right")
  }

  tab.reload()
  expect place_of(tab, "Sling peg").x == 930.0
}

test "an edit that was undone doesn't come back with a reload" {
  tab = open_tab("/")
  set_slider(tab, "Hanger", 210)
  wait(1s)
  tab.click("Undo")
  wait(1s)
  tab.reload()
  expect drawn_lengths(tab) == goblin_lengths
}

test "a link that's copied straight after an edit opens the same jaws for a friend" {
  tab = open_tab("/")
  set_slider(tab, "Hanger", 210)
  tab.click("Copy link")
  expect tab.is_visible("Copied a link to these jaws.")
  link = tab.copied() else panic("nothing was copied")
  expect link.starts_with("http")
  friend = open_tab("/?{link.cut('?').1 else ""}", browser: "phone")
  expect drawn_lengths(friend)[1] == 210.0
}

type RefusingClipboard {}

RefusingClipboard is Copier {
  fn write(self, _text: Str) -> Copier.write { :refused }
}

test "if the browser won't copy the link, a notice points to the address, which has it"
    with Copier = RefusingClipboard {} {
  tab = open_tab("/")
  set_slider(tab, "Hanger", 210)
  tab.click("Copy link")
  expect tab.is_visible("This browser wouldn’t copy it. The link is in the address bar.")
  expect tab.address().ends_with("-175-210-155-130-217-127-265-22-9-313-2300-200-80")
}

const wont_fit = "That link’s jaws won’t fit together, so here is the goblin shark."
const usual_caption = "Pull the green ring to bite. Drag any pivot or joint to rebuild the jaws."

test "a link to jaws that can't be assembled says so, and doesn't blame the goblin shark" {
  tab = open_tab(
    "/?jaws=560-190-725-160-428-460-830-200-220-370-400-195-155-130-217-127-265-22-9-313-2300-200-80"
  )
  expect drawn_lengths(tab) == goblin_lengths and marked_bars(tab) == []
  expect tab.is_visible(wont_fit) and reading.caption(tab) == usual_caption
  expect tab.is_disabled("Undo") and tab.address() == link_to(design.goblin)
}

test "any link opens its own jaws, or else the goblin shark and a notice, and never marks a bar" {
  set_time_limit(120s)
  plan = with_bar(each(design.Bar.all), each(40, 150, 420))
  fits = { linkage.assemble(plan).design == plan } catch _ { false }
  tab = open_tab(link_to(plan))
  expect reading.drawn_design(tab) == if fits { plan } else { design.goblin }
  expect marked_bars(tab) == [] and reading.flaws(tab) == [] and tab.is_disabled("Undo")
  expect tab.is_visible(wont_fit) == not fits
}

test "a damaged link says so" {
  tab = open_tab("/?jaws=560-190")
  expect tab.is_visible("That link is damaged, so here is the goblin shark.")
  expect drawn_lengths(tab) == goblin_lengths
}

test "a link may have the bands or leave them out, but not have only some, or odd ones" {
  (ending, is_damaged, shuts_in) = each(
    ("", false, "216 ms"),
    ("-250-2300-200-80", false, "148 ms"),
    ("-250-2350-200-80", true, "216 ms"),
    ("-99-2300-200-80", true, "216 ms"),
    ("-250-2300", true, "216 ms"),
  )

  bones = "560-190-725-160-428-460-830-200-220-370-175-195-155-130-217-127-265-22-9"
  tab = open_tab("/?jaws={bones}{ending}")
  expect tab.is_visible("That link is damaged, so here is the goblin shark.") == is_damaged
  expect drawn_lengths(tab) == goblin_lengths and figures(tab)[3] == shuts_in
  if is_damaged { expect tab.address() == "/?jaws={bones}-313-2300-200-80" }
}

// The next two tests make the lower jaw 100 mm plus the number of each step, so that every design
// is new. This is the step that the address holds.
fn step_in_address(tab: BrowserTab) -> Int {
  plan = recipe.parse(tab.address().cut('=').1 else "") else return 0
  plan.bars[Int(design.Bar.lower_jaw)] - 100
}

test "the address holds each edit at once, in a short burst or at a steady pace" {
  (pause, count) = each((0ms, 10), (100ms, 15), (290ms, 30), (500ms, 60))
  tab = open_tab("/")
  tab.set_frame_rate(4)
  for step in 1..=count {
    set_slider(tab, "Lower jaw", 100 + step)
    tab.press("enter")
    expect step_in_address(tab) == step
    wait(pause)
  }
}

// Safari refuses more than 100 changes in 30 seconds.
test "under a held key the address is at most half a second behind, and doesn't change too often" {
  set_time_limit(120s)
  tab = open_tab("/")
  tab.set_frame_rate(4)
  var seen = Set<Int>()
  for step in 1..=240 {
    set_slider(tab, "Lower jaw", 100 + step)
    tab.press("enter")
    wait(125ms)
    seen.add(step_in_address(tab))
    expect step - step_in_address(tab) < 4
  }

  expect seen.size <= 100
  wait(500ms)
  expect step_in_address(tab) == 240
}
