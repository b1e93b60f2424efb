// Everything that a visitor can do with one click or key, and what each action brings to an end.
// Views call `perform`, so none of them has to tidy up first. Gestures are in hand.stet.
import widgets/shortcuts { Command }
import ./bench
import ./dares { Dare }
import ./design { Pin }
import ./display { Topic }
import ./edits { Edit }
import ./exhibit
import ./geometry { Point }
import ./hand
import ./motion { Pace }
import ./prey
import ./sharing
import ./species { Species, design_of }

pub type Action =
  | snap
  | undo
  | redo
  | make_it_shut
  | nudge_pin(Pin, by: Point)
  | choose_species(Species)
  | choose_dare(Dare)
  | nudge_sponge(by: Point)
  | set_pace(Pace)
  | set_skin(percent: Int)
  | open_topic(Topic)
  | copy_link
  | cancel_drag

pub const commands: List<Command<Action>> = [
  Command { id: :snap, label: "Snap", keys: "s" },
  Command { id: :undo, label: "Undo", keys: "mod+z" },
  Command { id: :redo, label: "Redo", keys: "mod+shift+z" },
  Command { id: :cancel_drag, label: "Cancel a drag", keys: "escape" },
]

// `everything` is any gesture, glide or bite, any refusal, and what came of Make it shut. `rescue`
// is only the last of those, which is a cure's light and the caption about it.
type Ending = everything | rescue | nothing

table ends(action: Action) -> Ending {
  :snap or :undo or :redo or :make_it_shut         => :everything
  :nudge_pin(_, _) or :choose_species(_) or :choose_dare(_) => :everything
  :nudge_sponge(_) or :set_pace(_) or :set_skin(_) => :rescue
  :open_topic(_) or :copy_link                     => :rescue
  :cancel_drag                                     => :nothing
}

pub fn perform(action: Action) {
  if is_ignored(action) { return }
  match ends(action) {
    :everything => hand.end_everything()
    :rescue => bench.forget_rescue()
    :nothing => {}
  }

  match action {
    :snap => exhibit.pull_and_release()
    :undo => bench.undo()
    :redo => bench.redo()
    :make_it_shut => bench.make_it_shut()
    :nudge_pin(pin, by) => make(:move(pin, exhibit.now.at(pin) + by, exhibit.notch))
    :choose_species(kind) => choose_species(kind)
    :choose_dare(dare) => prey.take_on(dare)
    :nudge_sponge(by) => prey.nudge(by)
    :set_pace(pace) => exhibit.set_pace(pace)
    :set_skin(percent) => display.set_skin(percent)
    :open_topic(topic) => display.open(topic)
    :copy_link => sharing.copy_link()
    :cancel_drag => hand.cancel()
  }
}

// An action that's still under way isn't started again, as the second tap of a double tap would.
// And the keys can't move a pin while a pointer holds something.
fn is_ignored(action: Action) -> Bool {
  match action {
    :snap => exhibit.pull_and_release.running
    :choose_species(kind) => exhibit.is_gliding and design_of(kind) == bench.built_jaws.design
    :copy_link => sharing.copy_link.running
    :nudge_pin(_, _) => hand.holding is not none
    else => false
  }
}

// Makes an edit as one step to undo.
fn make(change: Edit) {
  bench.attempt(change)
  bench.keep()
}

fn choose_species(kind: Species) {
  (before, notch) = (copy bench.built_jaws, exhibit.notch)
  make(:load(design_of(kind)))
  if bench.built_jaws != before and not Window.matches_media("(prefers-reduced-motion: reduce)") {
    exhibit.glide_from(before, notch)
  }
}
