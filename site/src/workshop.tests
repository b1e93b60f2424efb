import ./design { Design, goblin }
import ./pose
import ./samples { Tweak, tweaked, with_bar }

type Step = attempt(Tweak) | keep | abandon | undo | redo

fn bench() -> Workshop { Workshop(linkage.assemble(goblin)) }

test "a drag is one step, and ends at the last place that fitted" {
  var shop = bench()
  shop.attempt(:resize(:hanger, 190))
  shop.attempt(:resize(:hanger, 185))
  expect shop.attempt(:resize(:hanger, 100)) fails :misfit(pose.Misfit { bar: :hanger, .. })
  shop.keep()
  expect shop.shown.design == with_bar(:hanger, 185)
  shop.undo()
  expect shop.shown.design == goblin and not shop.can_undo()
}

test "any run of edits, undos and redos matches a plain list of designs" (steps: List<Step>) {
  var shop = bench(), versions: List<Design> = [goblin], at = 0, draft = goblin
  for step in steps {
    if step is (:keep | :undo | :redo) and draft != versions[at] {
      versions.truncate(at + 1)
      versions.push(draft)
      at += 1
    }

    match step {
      :attempt(tweak) => {
        shop.attempt(:load(tweaked([tweak]))) catch _ {
          expect shop.shown.design == draft
          continue
        }
      }
      :keep => shop.keep()
      :abandon => shop.abandon()
      :undo => {
        shop.undo()
        at = max(at - 1, 0)
      }
      :redo => {
        shop.redo()
        at = min(at + 1, versions.size - 1)
      }
    }

    draft = if step is :attempt(tweak) { tweaked([tweak]) } else { versions[at] }
    expect shop.shown.design == draft
    expect shop.can_undo() == (at > 0 or draft != versions[at])
    expect shop.can_redo() == (at < versions.size - 1 and draft == versions[at])
  }
}

// A different design for each number. Only a peg moves, so they all fit.
fn numbered(number: Size) -> Design {
  samples.with_pivot(:return_peg, 200 + number % 100, 200 + number / 100)
}

test "Undo and Redo go through each of the last 1,000 steps, and no further" {
  (made, oldest) = each((999, 0), (1000, 0), (1001, 1), (1002, 2))
  var shop = Workshop(linkage.assemble(numbered(0)))
  for number in 1..=made {
    shop.attempt(:load(numbered(number)))
    shop.keep()
  }

  // Neither a refused edit nor an abandoned one pushes out the oldest step.
  expect shop.attempt(:resize(:hanger, 100)) fails :misfit(_)
  shop.keep()
  shop.attempt(:resize(:hanger, 190))
  shop.abandon()
  shop.keep()

  for number in reverse oldest..made {
    shop.undo()
    expect shop.shown.design == numbered(number) and shop.can_undo() == (number > oldest)
  }

  shop.undo()
  expect shop.shown.design == numbered(oldest)

  for number in oldest + 1..=made {
    shop.redo()
    expect shop.shown.design == numbered(number) and shop.can_redo() == (number < made)
  }
}
