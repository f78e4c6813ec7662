// Loads that can be switched off and on again at any slot, such as lights or a television.

import ./budget { Budget }
import ./schedule { Outcome, Schedule, Use }
import ./timeline { Period, Timeline }
import ./units { Watts }

pub data Steady {
  watts: Watts,
  // It's planned for the whole of each slot that one of these touches.
  wanted: List<Period>,
}

// Whether it's either on at its full power or shed while it's wanted, and otherwise off.
pub spec fn Steady.is_followed_by(self, uses: [Use], timeline: Timeline) -> Bool {
  every at, use in uses {
    (use is not :off) == timeline.overlaps(at, @wanted) and if use is :on(watts) { watts == @watts }
  }
}

// Gives the load each wanted slot that the budget can carry, earliest first.
pub fn Steady.place(self, edit budget: Budget, timeline: Timeline) -> Schedule {
  spec before = old budget.slots

  claim budget.battery == old budget.battery
  claim result.slots.size == budget.slots.size == before.size
  claim every at, slot in budget.slots { slot.adds_to(before[at], result.watts_at(at)) }
  claim @is_followed_by(result.slots, timeline)
  claim every at, use in result.slots {
    if use is :shed(_) { before[at].is_cut }
  }

  var uses = List<Use>()
  for next in 0..budget.slots.size {
    invariant uses.size == next and @is_followed_by(uses, timeline)

    if not timeline.touches(next, @wanted) {
      uses.push(:off)
    } else if budget.admit(next, [@watts]) is some(reason) {
      uses.push(:shed(reason))
    } else {
      uses.push(:on(@watts))
    }
  }

  Schedule { outcome: summarize(uses), slots: uses }
}

fn summarize(uses: [Use]) -> Outcome {
  for use in uses {
    if use is :shed(reason) {
      return if uses.any(other => other is :on(_)) { :shortened(reason) } else { :dropped(reason) }
    }
  }

  :as_wanted
}
