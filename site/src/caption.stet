// The line of words that says what has just happened in the tank.
import ./bench
import ./bite { Outcome }
import ./dares { Dare }
import ./exhibit
import ./prey
import ./refusals

pub view Caption() {
  <p class="caption" class.refused={bench.refusal is not none} role="status">
    if bench.refusal is some(refusal) {
      <strong>"That won’t fit. "</strong>
      {refusals.explain(refusal)}
    } else if bench.last_rescue is :cured(cure) {
      "{cure.setting.label()}: {cure.from} → {cure.to} mm. Now it shuts."
    } else if bench.last_rescue is :incurable {
      "No one length makes these jaws shut. Try Undo."
    } else if exhibit.rest == bench.built_jaws.back {
      "The sling isn’t pulling the jaws forward. Shorten it, or drag its green peg toward the snout."
    } else if exhibit.doing is :flying(_, _) {
      "Snap!"
    } else if prey.outcome is some(outcome) {
      <Verdict outcome={outcome}/>
    } else {
      "Pull the green ring to bite. Drag any pivot or joint to rebuild the jaws."
    }
  </p>
}

view Verdict(outcome: Outcome) {
  match outcome {
    :caught(_, _) => {
      <strong class="caught">"Caught it! "</strong>
      {what_next()}
    }
    :slipped(_, _) if bench.full_snap.shuts => "It slipped out. Pull farther back."
    :slipped(_, _) => "It slipped out. These jaws never shut."
    :knocked(_, _) => "Knocked away! It wasn’t between both jaws."
    :missed(by_mm) => "Missed by {by_mm.ceil()} mm."
  }
}

fn what_next() -> Text {
  if prey.won.size == Dare.all.size { return "You’ve done every dare." }
  dare = prey.dare else return "Now try a dare, or invent a stranger bite."
  if not prey.won.has(dare) { return "But the dare asks for more. {dare.hint}" }
  "That’s {prey.won.size} of the {Dare.all.size} dares. Pick another."
}
