// What the plan says of one appliance.

import ./reason { Reason }
import ./units { Watts }

// What an appliance does in one slot.
pub type Use =
  | off
  | on(Watts)
  // It was wanted, but has to stay off.
  | shed(Reason)

pub fn Use.lacks_energy(self) -> Bool {
  self is :shed(:battery_too_low | :kept_for_essentials | :kept_for_higher_rank)
}

pub spec fn Use.watts(self) -> Int {
  if self is :on(watts) { watts } else { 0 }
}

// The power that's drawn in each slot.
pub spec fn load_of(uses: [Use]) -> [Int] { uses.map(use => use.watts()) }

pub spec fn is_first_shed_for(reason: Reason, uses: [Use]) -> Bool {
  any at, use in uses {
    use == :shed(reason) and every earlier in 0..at { uses[earlier] is not :shed(_) }
  }
}

pub type Outcome =
  | as_wanted
  // A cycle runs whole, but not from its preferred start.
  | moved(Reason)
  // A steady load or a quota gets only some of its time. The reason is that of the first slot
  // that's shed, or `outside_window` for a quota that has none.
  | shortened(Reason)
  | dropped(Reason)

pub fn first_shed_reason(uses: [Use]) -> Reason? {
  for use in uses {
    if use is :shed(reason) { return reason }
  }

  none
}

// The outcome of a steady load or a quota that doesn't get all of its time.
pub fn short_outcome(uses: [Use], reason: Reason) -> Outcome {
  if uses.any(use => use is :on(_)) { :shortened(reason) } else { :dropped(reason) }
}

pub data Schedule {
  outcome: Outcome,
  // One for each slot of the plan.
  slots: List<Use>,
}

pub spec fn Schedule.watts_at(self, slot: Int) -> Int {
  if @slots.get(slot) is some(:on(watts)) { watts } else { 0 }
}

// Whether the appliance does the same in each slot that both have, of the first `count`.
pub spec fn Schedule.agrees_with(self, other: Schedule, count: Int) -> Bool {
  every at in 0..min(count, min(@slots.size, other.slots.size)) { @slots[at] == other.slots[at] }
}

pub spec fn all_agree(a: [Schedule], b: [Schedule], count: Int) -> Bool {
  a.size == b.size and every rank, schedule in a { schedule.agrees_with(b[rank], count) }
}
