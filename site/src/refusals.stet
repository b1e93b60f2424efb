// Why an edit is refused, which bar is marked for it, and how that's put into words.
import ./design { Bar, Design }
import ./linkage
import ./pose { Misfit, Notch }

// A misfit is a design that can't be assembled. A snag is a dragged joint that can't follow the
// pointer.
pub type Refusal = misfit(Misfit) | snag(Bar, Snag)

// `shuts_sooner` is that the teeth would cross before the notch at which the jaws are held.
pub type Snag = mirrored | shuts_sooner | too_short | too_long | in_line

// The bar to mark.
pub fn Refusal.bar(self) -> Bar {
  match self {
    :misfit(misfit) => misfit.bar
    :snag(bar, _) => bar
  }
}

// When two bars can't meet, either could be called wrong. If only one was changed, it's that one.
pub fn blame(misfit: Misfit, before: Design, after: Design) -> Misfit {
  claim result.fault == misfit.fault and result.notch == misfit.notch
  claim if misfit.fault is not (:stretched | :cramped) { result.bar == misfit.bar }
  claim if misfit.fault is (:stretched | :cramped) {
    every (link, arm) in [(Bar.hanger, Bar.cheek), (Bar.strut, Bar.lever)] {
      if misfit.bar == link {
        result.bar
          == if is_recut(arm, before, after) and not is_recut(link, before, after) {
            arm
          } else {
            link
          }
      }
    }
  }

  if misfit.fault is not (:stretched | :cramped) { return misfit }
  other = misfit.bar.partner() else return misfit
  is_untouched = before.length(misfit.bar) == after.length(misfit.bar)
  if is_untouched and before.length(other) != after.length(other) {
    return Misfit { ..misfit, bar: other }
  }

  misfit
}

spec fn is_recut(bar: Bar, before: Design, after: Design) -> Bool {
  before.length(bar) != after.length(bar)
}

pub fn explain(refusal: Refusal) -> Text {
  other = (refusal.bar().partner()?.label else "").lower_ascii()
  crossing = "would pass through the upper jaw"
  trouble = match refusal {
    :misfit(misfit) => match misfit.fault {
      :stretched => "couldn’t reach the {other} {moment(misfit.notch)}"
      :cramped => "would jam against the {other} {moment(misfit.notch)}"
      :hits_glass => "would hit the glass {moment(misfit.notch)}"
      :crosses_jaws => crossing
      :folds_back => "would fold back into the throat"
    }
    :snag(_, snag) => match snag {
      :mirrored => "would have to flip to its mirror position"
      :shuts_sooner => crossing
      :too_short => "would have to be shorter than {design.shortest} mm"
      :too_long => "would have to be longer than {design.longest} mm"
      :in_line => "would be too nearly in line with the {other}"
    }
  }

  "The {refusal.bar().label.lower_ascii()} {trouble}."
}

fn moment(notch: Notch) -> Text {
  if notch < linkage.middle_notch { return "as the jaws draw back" }
  if notch > linkage.middle_notch { "as the jaws shoot out" } else { "in mid-stroke" }
}
