// The state of the moving jaws.
import ./bands
import ./bench
import ./glide { Glide }
import ./linkage { Linkage }
import ./motion { Motion, Pace }
import ./pose
import ./prey
import ./snap

pub var doing = Motion.resting
pub var pace = Pace.slow

// A chosen species is on the bench at once. Only the picture and the sliders take time to follow.
var gliding: Glide? = none
pub live is_gliding = @gliding is not none

// The jaws for the picture and the sliders to show. Everything else goes by `bench.built_jaws`.
pub live pictured_jaws: Linkage = if @gliding is some(way) { way.jaws } else { bench.built_jaws }

pub live rest = bands.resting_notch(bench.built_jaws)
live wanted_notch = @gliding?.notch() else @doing.notch(@rest)
pub live notch: pose.Notch = @wanted_notch.clamp(@pictured_jaws.back, @pictured_jaws.front)
pub live now = @pictured_jaws.pose(@notch)

task animate {
  run while @doing.is_animated()

  var last_frame = await Window.next_frame()
  loop {
    frame = await Window.next_frame()

    // A hidden tab gets no frames, so a long gap counts as a short one.
    next = @doing.after(min(frame - last_frame, 100.0), @pace, @rest)
    if @doing is :flying(flight, _) and next is not :flying(_, _) { prey.score(flight) }
    @doing = next
    last_frame = frame
  }
}

// Glides to the bench's jaws, from these at this notch. It goes by the clock and not by the frames,
// so it's over in time however few there are.
pub action glide_from(before: Linkage, starting_notch: pose.Notch) {
  restart if running

  started = Clock.monotonic()
  @doing = :resting
  @gliding = Glide(before, starting_notch, bench.built_jaws)
  loop {
    _ = await Window.next_frame()
    ms = glide.Elapsed.of((Clock.monotonic() - started).ms()) else break
    if edit @gliding is some(way) { way.advance_to(ms) }
  }

  @gliding = none
}

pub fn end_glide() {
  glide_from.stop()
  @gliding = none
}

pub fn set_pace(chosen: Pace) { @pace = chosen }

// Keeps relaxed jaws wherever they are.
pub fn hold() { @doing = :held(@notch) }

// The jaws can be drawn back by hand, or eased forward to look at the whole stroke.
pub fn pull_to(wanted: Int) {
  @doing = :held(wanted.clamp(bench.built_jaws.back, bench.built_jaws.front))
}

// Calls off any bite, and lets the jaws ease to rest.
pub fn relax() {
  pull_and_release.stop()
  prey.forget_outcome()
  @doing = :relaxing(F64(@notch))
}

pub fn release() {
  if @notch >= @rest {
    @doing = :relaxing(F64(@notch))
    return
  }

  flight = snap.release(bench.built_jaws, @notch)
  prey.snap_at(flight)
  @doing = :flying(Frozen.of(flight), 0.0)
}

// Draws the jaws all the way back, and lets them go.
pub action pull_and_release() {
  skip if running

  from = @notch
  for step in 0..=25 {
    pull_to(from + (bench.built_jaws.back - from) * step / 25)
    await sleep(16ms)
  }

  await sleep(200ms)
  release()
}
