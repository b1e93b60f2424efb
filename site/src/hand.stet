// Turns a pointer's presses and moves in the tank into changes to the exhibit.
import ./exhibit
import ./geometry { Point }
import ./pose { tank_width }

pub type Thing = ring

// `notch` is where the jaws were when the thing was picked up.
data Grip { thing: Thing, pointer: Int, from: Point, notch: pose.Notch }

var grip: Grip? = none

// A thing hears a press before the tank does, but only the tank can say where the press was.
var touched: Thing? = none

pub fn touch(thing: Thing) { @touched = thing }

pub fn press(event: PointerEvent) {
  thing = @touched.take() else return
  if @grip is not none or event.button != 0 { return }
  exhibit.hold()
  @grip = Grip { thing, pointer: event.id, from: locate(event), notch: exhibit.notch }
}

pub fn move(event: PointerEvent) {
  held = gripped_by(event) else return
  shift = locate(event) - held.from

  // The ring slides a millimeter for each notch.
  exhibit.pull_to(held.notch + shift.x.round().to_int_clamped(-9999, 9999))
}

pub fn lift(event: PointerEvent) {
  if gripped_by(event) is none { return }
  @grip = none
  exhibit.release()
}

pub fn lose(event: PointerEvent) {
  if gripped_by(event) is not none { cancel() }
}

// Ends a gesture as if it had never begun.
pub fn cancel() {
  if @grip.take() is not none { exhibit.relax() }
}

// A button that's let go in another window is never reported.
task cancel_on_leaving {
  loop {
    await Window.wait_for(["blur"])
    cancel()
  }
}

// Only the first finger down counts.
fn gripped_by(event: PointerEvent) -> Grip? {
  held = try @grip
  if held.pointer == event.id { held } else { none }
}

fn locate(event: PointerEvent) -> Point {
  Point { x: event.x, y: event.y } * (tank_width / event.width)
}
