// Tries the gestures against each other, and against everything else that the page offers.
import test_tabs { BoundingBox, BrowserTab, css, open_tab, wait }
import ./acting { carry, move_to }
import ./actions
import ./reading { attribute_of, place_of }

with test_tabs

// The controls are found on the page, so one that's added later is tried too.
table Area | topic: Str     | controls: Str {
  page     | "Dares"        | "button:not([role=tabpanel] *), input"
  dares    | "Dares"        | "[role=tabpanel] button"
  species  | "Strange jaws" | "[role=tabpanel] button"
}

fn controls_in(tab: BrowserTab, area: Area) -> List<BoundingBox> {
  // A finger can't reach a control that's below the window.
  tab.resize(1440, 900)
  tab.click(area.topic)
  tab.bounding_boxes(css(area.controls))
}

// This is off the middle of a slider, where most lengths would be refused.
fn put_finger_on(tab: BrowserTab, control: BoundingBox) {
  tab.finger_down(css("html"), control.x + control.width * 0.3, control.y + control.height / 2.0)
}

// Until its glide is over, the picture doesn't show the species that the finger chose.
fn lift_finger(tab: BrowserTab, area: Area) {
  tab.finger_up()
  if area == :species { wait(1s) }
}

// A peg fits anywhere, so no drag of it is refused.
fn peg(tab: BrowserTab) -> Point { place_of(tab, "Return peg") }

fn can_get_back(tab: BrowserTab, place: Point) -> Bool {
  for keys in ["ctrl+shift+z", "ctrl+z"] {
    if peg(tab) != place { tab.press(keys) }
  }

  peg(tab) == place
}

test "no key but Escape loses a drag" {
  command = each(actions.commands)
  tab = open_tab("/")
  carry(tab, "Return peg", 0.0, 40.0)
  tab.press(command.keys.replace("mod", "ctrl"))
  tab.pointer_up()
  expect can_get_back(tab, Point { x: 220.0, y: 410.0 }) == (command.id != :cancel_drag)
}

test "no control that a finger touches loses a drag" {
  set_time_limit(240s)
  tab = open_tab("/")
  tab.set_frame_rate(4)
  area = each(Area.all)
  for control in controls_in(tab, area) {
    wanted = peg(tab) + Point { y: 5.0 }
    carry(tab, "Return peg", 0.0, 5.0)
    put_finger_on(tab, control)
    lift_finger(tab, area)
    tab.pointer_up()
    expect can_get_back(tab, wanted)
  }
}

test "whichever control a finger leaves, a drag either ends or goes on as one step" {
  set_time_limit(240s)
  tab = open_tab("/")
  tab.set_frame_rate(4)
  area = each(Area.all)
  for control in controls_in(tab, area) {
    put_finger_on(tab, control)
    from = peg(tab)
    carry(tab, "Return peg", 0.0, 5.0)
    lift_finger(tab, area)
    left_at = peg(tab)
    wanted = from + Point { x: 5.0, y: 5.0 }
    move_to(tab, wanted.x, wanted.y)
    tab.pointer_up()
    if peg(tab) == left_at { continue }

    expect peg(tab) == wanted
    tab.press("ctrl+z")
    expect peg(tab) == from
  }
}

// Anything new that a pointer can pick up has to be given a row here.
fn keyboard_stand_in(target: Target) -> Text {
  match target {
    :ring | :bar(_) => "Ring"
    :pin(pin) => pin.label()
    :sponge => "Sponge"
  }
}

fn picture(tab: BrowserTab) -> (List<Point>, Text) {
  (design.pins.map(pin => place_of(tab, pin.label())), attribute_of(tab, ".sponge", "style"))
}

test "whatever a pointer can drag, the Tab key reaches and an arrow key moves" {
  set_time_limit(120s)
  others: List<Target> = [:ring, :bar(:cheek), :sponge]
  tab = open_tab("/")
  tab.set_frame_rate(4)
  for thing in design.pins.map(pin => Target.pin(pin)) + others {
    target = keyboard_stand_in(thing)
    expect tab.attribute(target, "tabindex") == "0"
    tab.focus(target)
    wait(2s)
    before = picture(tab)
    tab.press("down")
    wait(2s)
    expect picture(tab) != before
  }
}
