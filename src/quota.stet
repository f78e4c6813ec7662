// Loads that need so many minutes in a window and don't mind a break, such as a geyser or a pump.

import ./battery { Conditions }
import ./budget { Budget }
import ./reason { Reason }
import ./schedule { Outcome, Schedule, Use }
import ./timeline { Period, Timeline }
import ./units { Watts, energy_used }

pub type QuotaMinutes = Int where 0 <= it <= 1_000_000_000

pub data Quota {
  watts: Watts,
  // They round up to whole slots. When you plan again, pass the minutes that are still owed.
  minutes: QuotaMinutes,
  // It runs only in slots that lie wholly inside this.
  window: Period,
  // If it's set, the quota runs in a cut only where the sun that the higher ranks leave covers it.
  off_battery: Bool = false,
}

// Whether the slot lies wholly inside the window.
pub spec fn Quota.allows(self, at: Int, timeline: Timeline) -> Bool {
  start = timeline.start + at * timeline.slot_minutes * 60
  at >= 0 and @window.start <= start and start + timeline.slot_minutes * 60 <= @window.end
}

spec fn Quota.needs(self, timeline: Timeline) -> Int { @minutes.ceil_div(timeline.slot_minutes) }

spec fn count_on(uses: [Use]) -> Int { uses.count(use => use is :on(_)) }

// Whether it's off outside its window, and is on at its full power for no more slots than it needs.
pub spec fn Quota.is_followed_by(self, uses: [Use], timeline: Timeline) -> Bool {
  count_on(uses) <= @needs(timeline) and every at, use in uses {
    (use is :off or @allows(at, timeline)) and if use is :on(watts) { watts == @watts }
  }
}

// Gives the quota the best slots that the budget can carry, until it has enough.
pub fn Quota.place(self, edit budget: Budget, timeline: Timeline) -> Schedule {
  needed = @minutes.ceil_div(timeline.slot_minutes)
  order = @slots_to_try(budget.slots, timeline)
  var uses = @choose(order, needed, budget)
  missing = needed - uses.count(use => use is :on(_))
  shed_first(missing, order, edit uses)
  @settle(edit uses, edit budget)
  Schedule { outcome: if missing == 0 { :as_wanted } else { shortfall(uses) }, slots: uses }
}

// Returns the first slot that lies wholly inside the window, and the one after the last. Both are 0
// if there's none.
pub fn Quota.slot_range(self, timeline: Timeline) -> (Size, Size) {
  (first, end) = (timeline.slots_before(@window.start), timeline.slot_at(@window.end))
  if first < end { (first, end) } else { (0, 0) }
}

// Returns the allowed slots: those with the grid first, then the most free sun, then the earlier.
fn Quota.slots_to_try(self, slots: [Conditions], timeline: Timeline) -> List<Int> {
  (first, end) = @slot_range(timeline)
  List
    .filled_by(end - first, offset => first + offset)
    .sorted_by(at => (slots[at].is_cut, -@free_sun(slots[at]), at))
}

// The sun that the slot's loads leave, as far as the quota could use it.
fn Quota.free_sun(self, slot: Conditions) -> Int {
  spare = slot.solar_wh - energy_used(slot.load_w, slot.minutes)
  spare.clamp(0, energy_used(@watts, slot.minutes))
}

fn Quota.spares_battery_in(self, slot: Conditions) -> Bool {
  @off_battery and slot.is_cut and @free_sun(slot) < energy_used(@watts, slot.minutes)
}

// Switches on the first `needed` slots that fit. They're tried on a copy of the budget, since a
// shed slot's reason has to leave out those that are later in time.
fn Quota.choose(self, order: [Int], needed: Int, take trial: Budget) -> List<Use> {
  var uses = List.filled(trial.slots.size, Use.off), taken = 0
  for at in order {
    if taken == needed { break }
    if not @spares_battery_in(trial.slots[at]) and trial.admit(at, [@watts]) is none {
      uses[at] = :on(@watts)
      taken += 1
    }
  }

  uses
}

// Sheds the first `missing` slots that were refused. `settle` may find them another reason.
fn shed_first(missing: Int, order: [Int], edit uses: [Use]) {
  var shed = 0
  for at in order {
    if shed == missing { break }
    if uses[at] is :off {
      uses[at] = :shed(:battery_too_low)
      shed += 1
    }
  }
}

// Admits the chosen slots in the order of time, and gives each shed one its reason. Unless it's
// shed to spare the battery, that's the one that a steady load would get there, if any.
fn Quota.settle(self, edit uses: [Use], edit budget: Budget) {
  for at in 0..uses.size {
    if uses[at] is :on(_) {
      if budget.admit(at, [@watts]) is not none { panic("a quota's chosen slots fit in any order") }
    } else if uses[at] is :shed(_) {
      if @spares_battery_in(budget.slots[at]) {
        uses[at] = :shed(:spares_battery)
      } else if budget.refusal(at, [@watts]) is some(reason) {
        uses[at] = :shed(reason)
      }
    }
  }
}

// The outcome of a quota that has fewer slots than it needs.
fn shortfall(uses: [Use]) -> Outcome {
  first_shed = uses.first_where(use => use is :shed(_))
  reason: Reason = if first_shed is some(:shed(why)) { why } else { :outside_window }
  if uses.any(use => use is :on(_)) { :shortened(reason) } else { :dropped(reason) }
}
