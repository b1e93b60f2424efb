// Turns gestures into changes to the exhibit. There's one at a time, in the tank or on a slider.
import ./aim { Target }
import ./bench
import ./design { Pin, Setting }
import ./edits
import ./exhibit
import ./geometry { Point }
import ./pose
import ./prey
import ./sight { locate }

// `from` is where the pointer was, and `notch` where the jaws were, when it took the target.
data Grip { target: Target, pointer: Int, from: Point, notch: pose.Notch }

// `tugging` is holding the ring with the keys.
type Gesture = idle | gripping(Grip) | sliding(Setting) | tugging

var gesture = Gesture.idle
live grip: Grip? = if @gesture is :gripping(held) { held } else { none }

// What a press would take, if it's a pin or the sponge.
pub var hovered: Target? = none

// The pin that's being dragged and where it's wanted, which may not be where it can go.
pub var reaching: (Pin, Point)? = none

pub live holding = @grip?.target

pub fn press(event: PointerEvent) {
  sight.capture(event)
  if @grip is not none or event.button != 0 { return }
  target = sight.target_of(event) else return
  sight.steer_focus(event, target)
  end_everything()
  exhibit.hold()
  @gesture =
    :gripping(Grip { target, pointer: event.id, from: locate(event), notch: exhibit.notch })
  if target == :sponge { prey.pick_up(sight.sponge_place()) }
}

pub fn hover(event: PointerEvent) {
  @hovered = if @grip is none { sight.best_hit(event)?.target } else { none }
}

pub fn leave_tank() { @hovered = none }

pub fn move(event: PointerEvent) {
  hover(event)
  held = gripped_by(event) else return
  shift = locate(event) - held.from
  match held.target {
    // The ring slides a millimeter for each notch.
    :ring | :bar(_) => exhibit.pull_to((F64(held.notch) + shift.x).round().to_int_clamped())
    :sponge => prey.drag_by(shift)
    :pin(pin) => {
      wanted = bench.shop.kept.pose(held.notch).at(pin) + shift
      @reaching = (pin, wanted)
      bench.attempt(:move(pin, wanted, held.notch))
    }
  }
}

pub fn lift(event: PointerEvent) {
  held = gripped_by(event) else return
  finish()
  if held.target is (:ring | :bar(_)) { exhibit.release() }
}

pub fn lose(event: PointerEvent) {
  if gripped_by(event) is not none { cancel() }
}

// Every gesture begins with this, and so does every action that takes over the jaws. It ends a
// glide where it was going and a gesture where it has got to, clears the notices, and lets the jaws
// ease to rest from wherever they are.
pub fn end_everything() {
  exhibit.end_glide()
  finish()
  bench.forget_notices()
  exhibit.relax()
}

// Ends a gesture where it has got to. A refusal stays, to say why it got no farther.
fn finish() {
  if @gesture is (:gripping(_) | :tugging) { exhibit.relax() }
  prey.put_down()
  (@gesture, @reaching) = (:idle, none)
  bench.keep()
}

// Ends a drag in the tank as if it had never begun.
pub fn cancel() {
  if @gesture is not (:gripping(_) | :tugging) { return }
  prey.put_back()
  bench.abandon()
  finish()
}

pub fn slide(setting: Setting, value: Int) {
  change = edits.for_setting(bench.built_jaws.design, setting, value) else return

  // Another finger may still be on a pin or another slider, and this attempt would replace its own.
  if @gesture != :sliding(setting) { end_everything() }
  @gesture = :sliding(setting)

  // Each value may change where the jaws rest, and they ease there instead of jumping.
  exhibit.relax()
  bench.attempt(change)
}

// Another finger may have begun a gesture since this slider last moved, and that one goes on.
pub fn leave_slider(setting: Setting) {
  if @gesture == :sliding(setting) { finish() }
}

pub fn cancel_slider(setting: Setting) {
  if @gesture != :sliding(setting) { return }
  bench.abandon()
  finish()
}

pub fn tug(notches: Int) {
  if @grip is not none { return }
  end_everything()
  @gesture = :tugging
  exhibit.pull_to(exhibit.notch + notches)
}

pub fn let_ring_go() {
  if @gesture != :tugging { return }
  finish()
  exhibit.release()
}

pub fn leave_ring() {
  if @gesture == :tugging { finish() }
}

// A button that's let go in another window is never reported.
task cancel_on_leaving {
  loop {
    await Window.wait_for(["blur"])
    cancel()
  }
}

// Only the first finger down counts.
fn gripped_by(event: PointerEvent) -> Grip? {
  held = try @grip
  if held.pointer == event.id { held } else { none }
}
