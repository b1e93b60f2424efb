import ./linkage { assemble }
import ./species

fn try_for(x: F64, y: F64, from: Int = 0) -> Outcome {
  judge(snap.release(assemble(design.goblin), from), Point { x, y })
}

test "a sponge in the path of the mouth is carried up between the teeth" {
  :caught(_, seat) = try_for(905.0, 430.0) else panic("it should be caught")
  shut = assemble(design.goblin).pose(pose.last_notch)
  expect distance_to_segment(seat.place(shut), shut.joint(:hinge), shut.joint(:lower_tip)) < 2.0
}

test "a miss is measured from the teeth to the edge of the sponge" {
  // The upper teeth stop at (966.24, 365.83).
  :missed(by_mm) = try_for(1066.24, 365.83) else panic("it should be missed")
  expect by_mm.is_near(100.0 - 26.0, 0.01)
}

test "a sponge that meets the top of the upper jaw, or only the chin, is knocked away" {
  expect try_for(930.0, 340.0) is :knocked(_, _)
  expect try_for(772.0, 592.0) is :knocked(_, _)
}

test "a sponge slips out of jaws that run out of energy while they're still wide open" {
  expect try_for(690.0, 500.0, from: 170) is :slipped(_, _)
  expect try_for(690.0, 500.0) is :caught(_, _)
}

test "a sponge that the upper teeth only brush on their way past is still caught" {
  // The upper teeth pass through (880, 394).
  expect try_for(880.0, 410.0) is :caught(_, _)
  expect try_for(880.0, 394.0) is :knocked(_, _)
}

test "a sponge under the arch of the upper jaw is in the mouth, and is caught" {
  flight = snap.release(species.Species.uppercut.jaws(), 0)
  expect judge(flight, Point { x: 580.0, y: 340.0 }) is :caught(_, _)
}
