// Plays long random visits on the page, beside a plain list of the designs that it should show.
import random
import test_tabs { BrowserTab, open_tab, wait }
import ./acting { grab, move_to, set_slider }
import ./design { BandSetting, Bar, Design, Pin, Pivot, goblin }
import ./edits { Edit }
import ./geometry { Point, distance }
import ./linkage { Linkage, assemble }
import ./pose
import ./reading { drawn_design, flaws, marked_bars, place_of }
import ./rescue
import ./snap
import ./species { Species }

type Ending = lift | escape | undo

type Step =
  | slide(Bar, more: Int)
  | tune(BandSetting, value: Int)
  | nudge(Pin, Arrow)
  | drag(Pivot, by: [Point; 2], Ending)
  | choose(Species)
  | undo
  | redo
  | snap
  | make_it_shut

table Arrow | x: F64 | y: F64 {
  left      | -5.0   | 0.0
  right     | 5.0    | 0.0
  up        | 0.0    | -5.0
  down      | 0.0    | 5.0
}

type Model { versions: List<Design> = [goblin], at: Int = 0, marked: List<Bar> = [] }

fn Model.jaws(self) -> Linkage {
  assemble(@versions[@at]) catch _ { panic("the model holds a design that doesn't fit") }
}

// What an edit makes of the design, or none if it's refused. `apply` has its own proofs and tests.
fn Model.attempt(edit self, change: Edit) -> Design? {
  @marked = []
  after = edits.apply(@jaws(), change) catch problem {
    @marked = [problem.bar()]
    return none
  }

  after.design
}

fn Model.keep(edit self, draft: Design?) {
  plan = draft else return
  if plan == @versions[@at] { return }
  @versions.truncate(@at + 1)
  @versions.push(plan)
  @at += 1
}

fn Model.make(edit self, change: Edit) {
  draft = @attempt(change)
  @keep(draft)
}

// The swing arm turns a quarter of a degree for each notch, from a heading of 142°.
fn drawn_notch(tab: BrowserTab) -> pose.Notch {
  arm = reading.ends_of(tab, :swing_arm)
  ((142.0 - (arm[1] - arm[0]).heading()) * 4.0).round().to_int_clamped()
}

fn take_step(tab: BrowserTab, edit model: Model, step: Step) {
  shark = model.jaws()
  match step {
    :slide(bar, more) => {
      length = (shark.design.bars[Int(bar)] + more).clamp(40, 420)
      if length == shark.design.bars[Int(bar)] { return }
      set_slider(tab, bar.label, length)
      model.make(:resize(bar, length))
    }
    :tune(setting, value) => {
      if value == shark.design.bands.get(setting) { return }
      set_slider(tab, setting.label, value)
      bands = shark.design.bands.with_value(setting, value) else panic("the slider can't give that")
      model.marked = []
      model.keep(Design { ..shark.design, bands })
    }
    :nudge(pin, arrow) => {
      notch = drawn_notch(tab)
      tab.press_in(pin.label(), arrow.name)
      model.make(:move(pin, shark.pose(notch).at(pin) + Point { x: arrow.x, y: arrow.y }, notch))
    }
    :drag(pivot, shifts, ending) => drag(tab, edit model, pivot, shifts, ending)
    :choose(kind) => {
      tab.click(kind.label)
      for _ in 0..3 {
        expect flaws(tab) == []
        wait(300ms)
      }

      model.make(:load(species.design_of(kind)))
    }
    :undo => {
      tab.press_in("Snap", "ctrl+z")
      (model.at, model.marked) = (max(model.at - 1, 0), [])
    }
    :redo => {
      tab.press_in("Snap", "ctrl+shift+z")
      (model.at, model.marked) = (min(model.at + 1, model.versions.size - 1), [])
    }
    :make_it_shut => {
      if snap.release(shark, shark.back).shuts { return }
      tab.click("Make it shut")
      model.marked = []
      model.keep(rescue.find_cure(shark.design)?.design)
    }
    :snap => {
      // This ends with the jaws in flight, so the next step interrupts them.
      tab.click("Snap")
      wait(1s)
      model.marked = []
    }
  }
}

fn drag(tab: BrowserTab, edit model: Model, pivot: Pivot, shifts: [Point], ending: Ending) {
  // A press might pick up another pin that's right on top of this one.
  from = place_of(tab, pivot.label)
  if design.pins.count(pin => distance(place_of(tab, pin.label()), from) < 1.0) > 1 { return }

  grab(tab, from.x, from.y)
  var last_fit = model.jaws().design
  for shift in shifts {
    move_to(tab, from.x + shift.x, from.y + shift.y)
    last_fit = model.attempt(:move(:pivot(pivot), from + shift, 0)) else last_fit
  }

  if ending == :escape {
    tab.press("escape")
    model.marked = []
  } else {
    model.keep(last_fit)
  }

  if ending == :undo {
    tab.press("ctrl+z")
    (model.at, model.marked) = (max(model.at - 1, 0), [])
  }

  tab.pointer_up()
}

fn random_steps(seed: u64, count: Int, has_drags: Bool) -> List<Step> {
  var dice = random.new(seed), steps = List<Step>()
  while steps.size < count {
    match dice.below(if has_drags { 19 } else { 13 }) {
      0..=2 => steps.push(:slide(Bar.all[dice.below(7)], dice.below(241) - 120))
      3..=5 => steps.push(:nudge(design.pins[dice.below(10)], Arrow.all[dice.below(4)]))
      6 => steps.push(:choose(Species.all[dice.below(4)]))
      7 => steps.grow_by(1 + dice.below(4), :undo)
      8 => steps.grow_by(1 + dice.below(3), :redo)
      9 => steps.push(:snap)
      10..=12 => {
        // Tuning is the likeliest way to get jaws that never shut, so a rescue is tried next.
        setting = BandSetting.all[dice.below(4)]
        places = (setting.most - setting.least) / setting.step + 1
        steps.push(:tune(setting, setting.least + setting.step * dice.below(places)))
        steps.push(:make_it_shut)
      }
      else => {
        near = Point { x: F64(dice.below(21) - 10), y: F64(dice.below(21) - 10) } * 2.0
        steps.push(
          :drag(Pivot.all[dice.below(5)], [near, near * 5.0], Ending.all[max(dice.below(5) - 2, 0)])
        )
      }
    }
  }

  steps
}

test "through a long visit, the page shows the right design and marks the right bar"
    with test_tabs {
  set_time_limit(360s)

  // Drags need Chromium, which is slower.
  (seed, count, has_drags) = each((1, 260, false), (2, 260, false), (3, 80, true))
  tab = open_tab("/")
  tab.set_frame_rate(4)
  tab.click("Strange jaws")
  var model = Model {}, refusals = 0, cures = 0
  for step in random_steps(u64(seed), count, has_drags) {
    take_step(tab, edit model, step)
    expect drawn_design(tab) == model.versions[model.at]
    expect marked_bars(tab) == model.marked
    expect flaws(tab) == []
    expect tab.is_disabled("Undo") == (model.at == 0)
    expect tab.is_disabled("Redo") == (model.at == model.versions.size - 1)
    expect tab.is_visible("Make it shut") == not snap.release(model.jaws(), model.jaws().back).shuts
    if reading.caption(tab).ends_with("Now it shuts.") {
      expect not tab.is_visible("Make it shut")
      cures += 1
    }

    refusals += model.marked.size
  }

  expect refusals >= 3 and cures >= 1 and model.versions.size > 5
}
