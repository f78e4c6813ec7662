// Loads that need so many minutes in a window and don't mind a break, such as a geyser or a pump.
// The spec functions that say what a quota should get come first, and the code begins at `place`.

part proofs/quota, proofs/quota_alike

import ./battery { Conditions }
import ./budget { Budget, budget_lasts }
import ./outlook { Outlook }
import ./reason { Reason }
import ./schedule {
  Outcome, Schedule, Use, first_shed_reason, is_first_shed_for, load_of, short_outcome,
}
import ./timeline { Period, Timeline }
import ./units { Minutes, WattHours, Watts, energy_used }

pub type QuotaMinutes = Int where 0 <= it <= 1_000_000_000

pub data Quota {
  watts: Watts,
  // It takes slots until it has these. When you plan again, pass the minutes that are still owed.
  minutes: QuotaMinutes,
  // It runs only in slots that lie wholly inside this, from now on.
  window: Period,
  // If it's set, the quota runs in a cut only where the sun that the higher ranks leave covers it.
  off_battery: Bool = false,
}

// Whether what remains of the slot lies wholly inside the window.
pub spec fn Quota.allows(self, at: Int, timeline: Timeline) -> Bool {
  (start, end) = timeline.span(at)
  at >= 0 and @window.start <= start and end <= @window.end
}

// Whether every slot that it allows is among the first `count`.
pub spec fn Quota.ends_within(self, count: Int, timeline: Timeline) -> Bool {
  every at: Int { not @allows(at, timeline) or at < count }
}

spec fn on_in(uses: [Use]) -> [Bool] { uses.map(use => use is :on(_)) }

spec fn unused_in(uses: [Use]) -> [Bool] { uses.map(use => use is not :on(_)) }

spec fn shed_in(uses: [Use]) -> [Bool] { uses.map(use => use is :shed(_)) }

// The minutes that are still to come in the marked slots.
spec fn time_in(marks: [Bool], timeline: Timeline) -> Int {
  range_list(0, marks.size).sum(at => if marks[at] { Int(timeline.length(at)) } else { 0 })
}

// Whether it's off outside its window, is on at its full power, and never gets a whole slot more
// than it asked for.
pub spec fn Quota.is_followed_by(self, uses: [Use], timeline: Timeline) -> Bool {
  time_in(on_in(uses), timeline) < @minutes + timeline.slot_minutes and every at, use in uses {
    (use is :off or @allows(at, timeline)) and if use is :on(watts) { watts == @watts }
  }
}

spec fn Quota.rules_out(self, at: Int, left: Outlook) -> Bool {
  @off_battery and left.is_cut(at) and left.free_sun(at, @watts) != left.energy(at, @watts)
}

// Whether it goes short only if no other slot could be added, and the outcome is true.
pub spec fn Quota.gets_all_it_can(
  self,
  schedule: Schedule,
  left: Outlook,
  timeline: Timeline,
) -> Bool {
  if time_in(on_in(schedule.slots), timeline) >= @minutes { return schedule.outcome is :as_wanted }
  explains_missing_minutes(schedule.outcome, schedule.slots)
    and @can_add_no_slot(schedule.slots, left, timeline)
}

spec fn Quota.can_add_no_slot(self, uses: [Use], left: Outlook, timeline: Timeline) -> Bool {
  every at, use in uses {
    if use is not :on(_) and @allows(at, timeline) and not @rules_out(at, left) {
      not left.plus(0, load_of(uses).with_item_at(at, @watts)).lasts()
    }
  }
}

spec fn explains_missing_minutes(outcome: Outcome, uses: [Use]) -> Bool {
  match outcome {
    :shortened(reason) | :dropped(reason) => (outcome is :shortened(_))
        == (any use in uses { use is :on(_) })
      and (is_first_shed_for(reason, uses)
        or (reason is :outside_window and every use in uses { use is not :shed(_) }))
    :as_wanted | :moved(_) => false
  }
}

// Whether it runs in a cut only if it has every allowed slot with the grid, and takes nothing from
// the battery if it's to stay off it.
pub spec fn Quota.uses_battery_as_last_resort(
  self,
  uses: [Use],
  left: Outlook,
  timeline: Timeline,
) -> Bool {
  every at, use in uses {
    if use is :on(watts) and left.is_cut(at) {
      (not @off_battery or left.extra_drain(at, watts) == 0) and every other in 0..uses.size {
        if @allows(other, timeline) and not left.is_cut(other) { uses[other] is :on(_) }
      }
    }
  }
}

// Whether it's on and shed in just the slots where it should be, and for the right reasons.
pub spec fn Quota.has_right_slots(self, uses: [Use], left: Outlook, timeline: Timeline) -> Bool {
  @takes_first_that_fit(on_in(uses), left, timeline)
    and @sheds_first_refused(uses, left, timeline)
    and @has_right_reasons(uses, left)
}

// A slot with the grid comes first, then the one with more free sun, and then the earlier.
spec fn Quota.tries_before(self, at: Int, other: Int, left: Outlook, timeline: Timeline) -> Bool {
  if left.is_cut(at) != left.is_cut(other) { return left.is_cut(other) }
  (sun, other_sun) =
    (left.free_sun_if_whole(at, @watts, timeline), left.free_sun_if_whole(other, @watts, timeline))
  if sun != other_sun { sun > other_sun } else { at < other }
}

// The load of a slot, and of those that were taken before it was tried.
spec fn Quota.load_when_trying(
  self,
  at: Int,
  taken: [Bool],
  left: Outlook,
  timeline: Timeline,
) -> [Int] {
  range_list(0, taken.size).map(other => {
    if other == at or (taken[other] and @tries_before(other, at, left, timeline)) {
      Int(@watts)
    } else {
      0
    }
  })
}

spec fn Quota.can_take(self, at: Int, taken: [Bool], left: Outlook, timeline: Timeline) -> Bool {
  opaque

  not @rules_out(at, left) and left.plus(0, @load_when_trying(at, taken, left, timeline)).lasts()
}

// Those of the marked slots that are tried before this one.
spec fn Quota.marks_before(
  self,
  at: Int,
  marks: [Bool],
  left: Outlook,
  timeline: Timeline,
) -> [Bool] {
  range_list(0, marks.size).map(other => marks[other] and @tries_before(other, at, left, timeline))
}

// Whether the slots that are allowed and eligible are marked in the order that they're tried, for
// just as long as those that came before make up less than the minutes that are `wanted`.
spec fn Quota.are_best_slots(
  self,
  marks: [Bool],
  wanted: Int,
  eligible: [Bool],
  left: Outlook,
  timeline: Timeline,
) -> Bool {
  marks.size == eligible.size and every at, is_marked in marks {
    is_marked
      == (@allows(at, timeline)
        and eligible[at]
        and time_in(@marks_before(at, marks, left, timeline), timeline) < wanted)
  }
}

spec fn Quota.takable(self, taken: [Bool], left: Outlook, timeline: Timeline) -> [Bool] {
  range_list(0, taken.size).map(at => @can_take(at, taken, left, timeline))
}

spec fn Quota.takes_first_that_fit(self, taken: [Bool], left: Outlook, timeline: Timeline) -> Bool {
  @are_best_slots(taken, @minutes, @takable(taken, left, timeline), left, timeline)
}

spec fn Quota.sheds_first_refused(self, uses: [Use], left: Outlook, timeline: Timeline) -> Bool {
  missing = @minutes - time_in(on_in(uses), timeline)
  @are_best_slots(shed_in(uses), missing, unused_in(uses), left, timeline)
}

spec fn Quota.has_right_reasons(self, uses: [Use], left: Outlook) -> Bool {
  every at, use in uses {
    if use is :shed(reason) { @is_right_reason(reason, at, load_of(uses[..at]), left) }
  }
}

// Unless the slot is ruled out, the reason is that of a steady load that has drawn `earlier`.
spec fn Quota.is_right_reason(
  self,
  reason: Reason,
  at: Int,
  earlier: [Int],
  left: Outlook,
) -> Bool {
  opaque

  if @rules_out(at, left) { return reason is :spares_battery }
  before = left.plus(0, earlier)
  if before.plus(at, [@watts]).lasts() { return reason is :battery_too_low }
  before.refuses(at, [@watts], reason)
}

// Gives the quota the best slots that the budget can carry, until it has enough. It puts the slots
// in order, walks through them once to take some and once to shed some, and then admits the load.
pub fn Quota.place(self, edit budget: Budget, timeline: Timeline) -> Schedule {
  spec before = old budget.slots
  spec left = (old budget).outlook()

  claim budget.battery == old budget.battery
  claim result.slots.size == budget.slots.size == before.size
  claim every at, slot in budget.slots { slot.adds_to(before[at], result.watts_at(at)) }
  claim @is_followed_by(result.slots, timeline)
  claim @gets_all_it_can(result, left, timeline)
  claim @uses_battery_as_last_resort(result.slots, left, timeline)
  claim @has_right_slots(result.slots, left, timeline)

  order = @slots_to_try(budget, timeline)
  (taken, missing) = @slots_to_take(order, budget, timeline)
  shed = slots_to_shed(missing, order, taken, timeline)
  uses = @settle(taken, shed, edit budget)

  spec (takable, unused) = (@takable(taken, left, timeline), not_in(taken))
  proof walk_finds_best_slots(self, taken, @minutes, order, takable, left, timeline)
  proof walk_finds_best_slots(self, shed, missing, order, unused, left, timeline)
  prove on_in(uses) == taken and shed_in(uses) == shed and unused_in(uses) == unused
  proof no_slot_can_be_added(self, uses, left, timeline)
  proof battery_is_last_resort(self, uses, left, timeline)
  if missing <= 0 { return Schedule { outcome: :as_wanted, slots: uses } }
  Schedule {
    outcome: short_outcome(uses, first_shed_reason(uses) else :outside_window),
    slots: uses,
  }
}

// Returns the first slot that lies wholly inside the window, and the one after the last. Both are 0
// if there's none.
pub fn Quota.slot_range(self, timeline: Timeline) -> (Size, Size) {
  claim result.0 <= result.1
  claim every at: Int { @allows(at, timeline) == (result.0 <= at < result.1) }

  first = if @window.start <= timeline.now() { 0 } else { timeline.slots_before(@window.start) }
  end = timeline.slot_at(@window.end)
  if first < end { (first, end) } else { (0, 0) }
}

// Returns the allowed slots: those with the grid first, then the most free sun, then the earlier.
fn Quota.slots_to_try(self, budget: Budget, timeline: Timeline) -> List<Int> {
  require @slot_range(timeline).1 <= budget.slots.size

  spec left = budget.outlook()
  claim @tries_in(result, left, timeline)

  slots = budget.slots
  prove every at, slot in slots {
    @free_sun_if_whole(at, slot, timeline) == left.free_sun_if_whole(at, @watts, timeline)
      and slot.is_cut == left.is_cut(at)
  }

  (first, end) = @slot_range(timeline)
  allowed = List.filled_by(end - first, offset => first + offset)
  prove every at in first..end { allowed.has(at) } by { prove allowed[at - first] == at }
  allowed.sorted_by(at => (slots[at].is_cut, -@free_sun_if_whole(at, slots[at], timeline), at))
}

// The sun that a slot's loads leave in these minutes, as far as the quota could use it.
fn Quota.free_sun(self, solar_wh: WattHours, load_w: Size, minutes: Minutes) -> Int {
  (solar_wh - energy_used(load_w, minutes)).clamp(0, energy_used(@watts, minutes))
}

// A slot keeps its place in the order as its minutes go by, or planning again would switch off a
// quota that's running.
fn Quota.free_sun_if_whole(self, at: Int, slot: Conditions, timeline: Timeline) -> Int {
  forecast_wh = if at == 0 { timeline.first_forecast_wh } else { slot.solar_wh }
  @free_sun(forecast_wh, slot.load_w, timeline.slot_minutes)
}

// Whether `off_battery` keeps the quota out of the slot. Its spec twin is `rules_out`.
fn Quota.is_ruled_out(self, slot: Conditions) -> Bool {
  @off_battery
    and slot.is_cut
    and @free_sun(slot.solar_wh, slot.load_w, slot.minutes) < energy_used(@watts, slot.minutes)
}

// Goes through the slots in the order that they're tried, and picks some of them until they make up
// the minutes that are wanted.
type Walk {
  picked: List<Bool>,
  // It's negative if the last slot that was picked had more than was owed.
  owed: Int,
  steps: Size = 0,
}

fn Walk.new(wanted: Int, slot_count: Size) -> Walk {
  Walk { picked: List.filled(slot_count, false), owed: wanted }
}

// Returns the slot to decide on, or none if the walk is over.
fn Walk.next_in(self, order: [Int]) -> Int? {
  if @owed > 0 { order.get(@steps) } else { none }
}

fn Walk.step(edit self, at: Int, is_picked: Bool, timeline: Timeline) {
  @picked[at] = is_picked
  if is_picked { @owed -= timeline.minutes_in(at) }
  @steps += 1
}

// Picks the first slots that fit, and returns them with the minutes that are still owed. They're
// tried on a copy of the budget, since a shed slot's reason has to leave out those that are later
// in time.
fn Quota.slots_to_take(
  self,
  order: [Int],
  take trial: Budget,
  timeline: Timeline,
) -> (List<Bool>, Int) {
  spec left = (old trial).outlook()
  spec taken = result.0

  proved require @is_in_order(order, left, timeline)

  claim taken.size == left.slots.size
  claim result.1 == @minutes - time_in(taken, timeline) > -timeline.slot_minutes
  claim is_finished_walk(taken, @minutes, order, @takable(taken, left, timeline), timeline)
  claim left.plus(0, @load_in(taken)).lasts()

  var walk = Walk.new(@minutes, trial.slots.size)
  while walk.next_in(order) is some(at) {
    invariant walk.owed == @minutes - time_in(walk.picked, timeline) > -timeline.slot_minutes
    invariant last_step_was_needed(walk.picked, @minutes, order, walk.steps, timeline)
    invariant trial.outlook() == left.plus(0, @load_in(walk.picked))
    invariant is_walk_so_far(walk.picked, order, walk.steps, @takable(walk.picked, left, timeline))

    spec earlier = walk
    proof next_is_judged(self, order, walk.steps, walk.picked, left, timeline)
    prove trial.outlook().slots[at] == left.slots[at]
    prove @is_ruled_out(trial.slots[at]) == @rules_out(at, left)
    fits = not @is_ruled_out(trial.slots[at]) and trial.admit(at, [@watts]) is none
    walk.step(at, fits, timeline)
    proof next_is_taken(self, order, earlier.steps, earlier.picked, left, timeline)
  }

  proof budget_lasts(trial)
  (walk.picked, walk.owed)
}

// Picks the first slots that weren't taken, until they'd make up the minutes that are missing.
fn slots_to_shed(missing: Int, order: [Int], taken: [Bool], timeline: Timeline) -> List<Bool> {
  proved require every later in 0..order.size {
    every earlier in 0..later { order[earlier] != order[later] }
  }

  claim is_finished_walk(result, missing, order, not_in(taken), timeline)

  var walk = Walk.new(missing, taken.size)
  while walk.next_in(order) is some(at) {
    invariant walk.owed == missing - time_in(walk.picked, timeline)
    invariant last_step_was_needed(walk.picked, missing, order, walk.steps, timeline)
    invariant is_walk_so_far(walk.picked, order, walk.steps, not_in(taken))

    walk.step(at, not taken[at], timeline)
  }

  walk.picked
}

// Admits the slots that were taken, in the order of time, and gives each shed one its reason.
fn Quota.settle(self, taken: [Bool], shed: [Bool], edit budget: Budget) -> List<Use> {
  spec left = (old budget).outlook()

  proved require taken.size == shed.size == budget.slots.size
  proved require left.plus(0, @load_in(taken)).lasts()

  claim budget.battery == old budget.battery and result.size == budget.slots.size == taken.size
  claim every at, slot in budget.slots { slot.adds_to((old budget.slots)[at], result[at].watts()) }
  claim every at, use in result {
    if taken[at] { use == :on(@watts) } else if shed[at] { use is :shed(_) } else { use is :off }
  }

  claim @has_right_reasons(result, left)

  var uses = List<Use>()
  uses.reserve(budget.slots.size)
  for at in 0..budget.slots.size {
    invariant uses.size == at and @has_right_reasons(uses, left)
    invariant budget.outlook() == left.plus(0, load_of(uses))
    invariant load_of(uses) == @load_in(taken)[..at]

    prove budget.outlook().slots[at] == left.slots[at]
    prove @is_ruled_out(budget.slots[at]) == @rules_out(at, left)
    if taken[at] {
      // The slots fit all together, so none of them is refused.
      prove budget.outlook().plus(at, [@watts]).lasts() by {
        earlier_slots_fit(self, taken, load_of(uses), left)
      }

      _ = budget.admit(at, [@watts])
      uses.push(:on(@watts))
    } else if not shed[at] {
      uses.push(:off)
    } else if @is_ruled_out(budget.slots[at]) {
      uses.push(:shed(:spares_battery))
    } else {
      // If a steady load could run here, it's the quota's own later slots that need the energy.
      uses.push(:shed(budget.refusal(at, [@watts]) else :battery_too_low))
    }
  }

  uses
}
