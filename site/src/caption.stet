// The line of words that says what has just happened in the tank.
import ./bench
import ./edits

pub view Caption() {
  <p class="caption" class.refused={bench.refusal is not none} role="status">
    if bench.refusal is some(refusal) {
      <strong>"That won’t fit. "</strong>
      {edits.explain(refusal)}
    } else {
      "Pull the green ring to bite. Drag any pivot or joint to rebuild the jaws."
    }
  </p>
}
