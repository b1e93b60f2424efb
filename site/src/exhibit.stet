// The state of the moving jaws.
import ./bands
import ./bench
import ./motion { Motion, Pace }
import ./pose
import ./prey
import ./snap

pub var doing = Motion.resting
pub var pace = Pace.slow

pub live rest = bands.resting_notch(bench.jaws)
pub live notch: pose.Notch = @doing.notch(@rest).clamp(bench.jaws.back, bench.jaws.front)
pub live now = bench.jaws.pose(@notch)

task animate {
  run while @doing.is_animated()

  var last_frame = await Window.next_frame()
  loop {
    frame = await Window.next_frame()

    // A hidden tab gets no frames, so a long gap counts as a short one.
    next = @doing.after(min(frame - last_frame, 100.0), @pace, @rest)
    if @doing is :flying(flight, _) and next is not :flying(_, _) { prey.score(flight) }
    @doing = next
    last_frame = frame
  }
}

pub fn set_pace(chosen: Pace) { @pace = chosen }

// Stops the jaws wherever they are.
pub fn hold() {
  pull_and_release.stop()
  prey.forget_outcome()
  @doing = :held(@notch)
}

// The jaws can be drawn back by hand, or eased forward to look at the whole stroke.
pub fn pull_to(wanted: Int) {
  @doing = :held(wanted.clamp(bench.jaws.back, bench.jaws.front))
}

pub fn relax() {
  pull_and_release.stop()
  prey.forget_outcome()
  @doing = :relaxing(F64(@notch))
}

pub fn release() {
  if @notch >= @rest {
    @doing = :relaxing(F64(@notch))
    return
  }

  flight = snap.release(bench.jaws, @notch)
  prey.snap_at(flight)
  @doing = :flying(Frozen.of(flight), 0.0)
}

// Draws the jaws all the way back, and lets them go.
pub action pull_and_release() {
  skip if running

  bench.forget_notices()
  prey.forget_outcome()
  from = @notch
  for step in 0..=25 {
    pull_to(from + (bench.jaws.back - from) * step / 25)
    await sleep(16ms)
  }

  await sleep(200ms)
  release()
}
