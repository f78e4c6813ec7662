// Loads that can be switched off and on again at any slot, such as lights or a television.

part proofs/steady

import ./budget { Budget }
import ./outlook { Outlook }
import ./schedule {
  Outcome, Schedule, Use, first_shed_reason, is_first_shed_for, load_of, short_outcome,
}
import ./timeline { Period, Timeline }
import ./units { Watts }

pub data Steady {
  watts: Watts,
  // It's planned for the whole of each slot that one of these touches.
  wanted: List<Period>,
}

// Whether it's either on at its full power or shed while it's wanted, and otherwise off.
pub spec fn Steady.is_followed_by(self, uses: [Use], timeline: Timeline) -> Bool {
  every at, use in uses {
    (use is not :off) == timeline.overlaps(at, @wanted) and if use is :on(watts) { watts == @watts }
  }
}

// Whether the load is shed just where it can't run on what `left` and its own earlier slots leave,
// and the outcome says so.
pub spec fn Steady.gets_all_it_can(self, schedule: Schedule, left: Outlook) -> Bool {
  @is_shed_just_if_refused(schedule.slots, left) and sums_up(schedule.outcome, schedule.slots)
}

spec fn Steady.is_shed_just_if_refused(self, uses: [Use], left: Outlook) -> Bool {
  every at, use in uses {
    before = left.plus(0, load_of(uses[..at]))
    match use {
      :off => true
      :on(_) => before.plus(at, [@watts]).lasts()
      :shed(reason) => left.is_cut(at) and before.refuses(at, [@watts], reason)
    }
  }
}

spec fn sums_up(outcome: Outcome, uses: [Use]) -> Bool {
  ever_runs = any use in uses { use is :on(_) }
  match outcome {
    :as_wanted => every use in uses { use is not :shed(_) }
    :shortened(reason) => ever_runs and is_first_shed_for(reason, uses)
    :dropped(reason) => not ever_runs and is_first_shed_for(reason, uses)
    :moved(_) => false
  }
}

// Gives the load each wanted slot that the budget can carry, earliest first.
pub fn Steady.place(self, edit budget: Budget, timeline: Timeline) -> Schedule {
  spec before = old budget.slots
  spec left = (old budget).outlook()

  claim budget.battery == old budget.battery
  claim result.slots.size == budget.slots.size == before.size
  claim every at, slot in budget.slots { slot.adds_to(before[at], result.watts_at(at)) }
  claim @is_followed_by(result.slots, timeline)
  claim @gets_all_it_can(result, left)
  claim every at, use in result.slots {
    if use is :shed(_) { before[at].is_cut }
  }

  var uses = List<Use>()
  for next in 0..budget.slots.size {
    invariant uses.size == next and @is_followed_by(uses, timeline)
    invariant budget.outlook() == left.plus(0, load_of(uses))

    if not timeline.touches(next, @wanted) {
      uses.push(:off)
    } else if budget.admit(next, [@watts]) is some(reason) {
      uses.push(:shed(reason))
    } else {
      uses.push(:on(@watts))
    }
  }

  Schedule { outcome: summarize(uses), slots: uses }
}

fn summarize(uses: [Use]) -> Outcome {
  claim sums_up(result, uses)

  if first_shed_reason(uses) is some(reason) { short_outcome(uses, reason) } else { :as_wanted }
}
