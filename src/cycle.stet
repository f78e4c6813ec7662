// Jobs that can move but can't be interrupted, such as a wash or cooking dinner.

part proofs/cycle

import ./budget { Budget }
import ./outlook { Outlook }
import ./reason { Reason }
import ./schedule { Outcome, Schedule, Use }
import ./timeline { MinutesGone, Period, Time, Timeline }
import ./units { Minutes, Watts }

// One part of a cycle, such as heating the water or spinning.
pub data Stage { watts: Watts, minutes: Minutes }

pub type MinutesDone = Int where 0 <= it <= 1_000_000_000

pub data Cycle {
  // They run back to back. Each slot is planned at the highest power of the stages in it.
  stages: List<Stage>,
  // It starts and finishes inside this.
  window: Period,
  preferred_start: Time,
  // How long it has run by now. With more than 0, it's under way: what's left carries on from now
  // or is dropped, whatever its window and preferred start.
  minutes_done: MinutesDone = 0,
} where not stages.is_empty()

pub fn Cycle.is_under_way(self) -> Bool {
  claim result == @has_started()

  @minutes_done > 0
}

// Where what's left of a cycle may start and where it would like to, as numbers of slots.
pub data Timing {
  // It may start anywhere from `earliest` to `latest`, if the plan is long enough.
  earliest: Size,
  latest: Int,
  preferred: Int,
  // How far into its first slot it begins.
  minutes_missed: MinutesGone,
  slot_count: Size,
}

// A cycle that's under way can only carry on from now. Any other has to fit its window, from a
// boundary that hasn't passed. Apart from their ranks, both are then placed alike.
pub fn Cycle.timing(self, timeline: Timeline) -> Timing {
  claim @is_timed_by(result, timeline)

  minutes_left = max(@stages.sum(stage => Int(stage.minutes)) - @minutes_done, 0)
  if @is_under_way() {
    minutes_missed = timeline.minutes_gone
    slot_count = if minutes_left == 0 {
      0
    } else {
      (minutes_missed + minutes_left).ceil_div(timeline.slot_minutes)
    }

    return Timing { earliest: 0, latest: 0, preferred: 0, minutes_missed, slot_count }
  }

  Timing {
    earliest: timeline.slots_before(max(@window.start, timeline.now())),
    latest: timeline.slot_at(@window.end - minutes_left * 60),
    preferred: timeline.nearest_slot(@preferred_start),
    minutes_missed: 0,
    slot_count: minutes_left.ceil_div(timeline.slot_minutes),
  }
}

// Returns the first and the last start from which the cycle also ends inside the plan.
pub fn Timing.starts_within(self, plan_size: Size) -> (Int, Int)? {
  latest = min(@latest, plan_size - @slot_count)
  if @earliest <= latest { (@earliest, latest) } else { none }
}

// Ties each field to its spec twin below. The claims use the twins, which mustn't call the code
// above, or one slip would change both.
spec fn Cycle.is_timed_by(self, timing: Timing, timeline: Timeline) -> Bool {
  timing.preferred == @preferred_slot(timeline)
    and timing.minutes_missed == @past_boundary(timeline)
    and timing.slot_count == @load(timeline).size
    and every first: Size {
      @allows_start(first, timeline) == (timing.earliest <= first <= timing.latest)
    }
}

// The spec twin of `is_under_way`.
pub spec fn Cycle.has_started(self) -> Bool { @minutes_done > 0 }

pub spec fn Cycle.allows_start(self, first: Int, timeline: Timeline) -> Bool {
  if @has_started() { return first == 0 }
  start = timeline.origin + first * timeline.slot_minutes * 60
  max(@window.start, timeline.present()) <= start
    and start + @stages.sum(stage => stage.minutes) * 60 <= @window.end
}

pub spec fn Cycle.preferred_slot(self, timeline: Timeline) -> Int {
  if @has_started() { return 0 }
  slot_seconds = timeline.slot_minutes * 60
  (@preferred_start - timeline.origin + slot_seconds / 2).floor_div(slot_seconds)
}

// How many minutes past a boundary what's left begins.
spec fn Cycle.past_boundary(self, timeline: Timeline) -> Int {
  if @has_started() { timeline.minutes_gone } else { 0 }
}

// How many minutes into the cycle a stage begins.
spec fn Cycle.minutes_before(self, stage: Int) -> Int {
  claim if 0 <= stage <= @stages.size { result == @stages[..stage].sum(each => each.minutes) }

  if stage <= 0 or stage > @stages.size { return 0 }
  @minutes_before(stage - 1) + @stages[stage - 1].minutes
}

// The highest power of the first `count` stages, among those that run between these minutes.
spec fn Cycle.peak(self, count: Int, from: Int, to: Int) -> Int {
  claim result >= 0

  if count <= 0 or count > @stages.size { return 0 }
  earlier = @peak(count - 1, from, to)
  runs = @minutes_before(count - 1) < to and from < @minutes_before(count)
  if runs { max(earlier, @stages[count - 1].watts) } else { earlier }
}

// The power that what's left of the cycle needs in each of its slots.
pub spec fn Cycle.load(self, timeline: Timeline) -> [Int] {
  left = @stages.sum(stage => stage.minutes) - @minutes_done
  count = if left > 0 {
    (@past_boundary(timeline) + left).ceil_div(timeline.slot_minutes)
  } else {
    0
  }

  range_list(0, count).map(at => @peak_in_slot(@stages.size, at, timeline))
}

// Slots are counted from the boundary that it starts from, and the minutes that are done aren't in
// any.
spec fn Cycle.peak_in_slot(self, count: Int, slot: Int, timeline: Timeline) -> Int {
  from = @minutes_done - @past_boundary(timeline) + slot * timeline.slot_minutes
  @peak(count, max(from, @minutes_done), from + timeline.slot_minutes)
}

// **No stage is planned short.** In each of its minutes that's left, the slot has at least the
// stage's power.
pub proof fn load_covers_every_minute(job: Cycle, timeline: Timeline, stage: Int, minute: Int) {
  spec since_boundary = job.past_boundary(timeline) + minute - job.minutes_done

  require 0 <= stage < job.stages.size
  require 0 <= minute - job.stages[..stage].sum(each => each.minutes) < job.stages[stage].minutes
  require minute >= job.minutes_done

  claim job.load(timeline)[since_boundary / timeline.slot_minutes] >= job.stages[stage].watts
}

// Whether the cycle either runs whole, or is reported as dropped and is never on.
pub spec fn Cycle.is_followed_by(self, schedule: Schedule, timeline: Timeline) -> Bool {
  if schedule.outcome is :dropped(_) {
    return every use in schedule.slots { use is not :on(_) }
  }

  any first in 0..=schedule.slots.size { @runs_whole(schedule, timeline, first) }
}

// Whether all that's left is in the plan from its first slot, and is either on or shed throughout.
// With nothing left, it isn't dropped.
pub spec fn Cycle.carries_on_or_stops(self, schedule: Schedule, timeline: Timeline) -> Bool {
  load = @load(timeline)
  load.size <= schedule.slots.size and match schedule.outcome {
    :as_wanted => every at, use in schedule.slots {
      if at < load.size { use is :on(watts) and watts == load[at] } else { use is :off }
    }
    :dropped(reason) => load.size > 0 and is_shed_whole(schedule, 0, load.size, reason)
    :moved(_) | :shortened(_) => false
  }
}

// Whether the cycle allows a start with this slot, and then lies inside the plan.
pub spec fn Cycle.may_start(self, first: Int, timeline: Timeline, plan_size: Int) -> Bool {
  @allows_start(first, timeline) and 0 <= first <= plan_size - @load(timeline).size
}

spec fn Cycle.runs_whole(self, schedule: Schedule, timeline: Timeline, first: Int) -> Bool {
  load = @load(timeline)
  end = first + load.size
  @may_start(first, timeline, schedule.slots.size) and every at, use in schedule.slots {
    if first <= at < end { use is :on(watts) and watts == load[at - first] } else { use is :off }
  }
}

// Whether the cycle is dropped only if it can run nowhere on what's left, and the outcome is true.
pub spec fn Cycle.gets_all_it_can(
  self,
  schedule: Schedule,
  left: Outlook,
  timeline: Timeline,
) -> Bool {
  (load, count) = (@load(timeline), schedule.slots.size)
  preferred = @preferred_slot(timeline)
  match schedule.outcome {
    :as_wanted => @runs_whole(schedule, timeline, preferred)
    :moved(:outside_window) => not @may_start(preferred, timeline, count)
    :moved(reason) => @may_start(preferred, timeline, count)
      and not @runs_whole(schedule, timeline, preferred)
      and left.answers(preferred, load, if reason is :spares_battery { none } else { reason })
      and if reason is :spares_battery { @costs_battery_no_more(schedule, left, timeline) }
    :dropped(:outside_window) => (every use in schedule.slots { use is :off })
      and every first in 0..=count { not @may_start(first, timeline, count) }
    :dropped(reason) => @can_run_nowhere(left, timeline, count) and any usual in 0..count {
      @is_nearest_start(usual, timeline, count)
        and is_shed_whole(schedule, usual, load.size, reason)
        and left.refuses(usual, load, reason)
    }
    :shortened(_) => false
  }
}

// Whether a cycle that runs has the best start, unless it could stay at the usual one and the best
// would leave the battery emptier.
pub spec fn Cycle.has_right_start(
  self,
  schedule: Schedule,
  left: Outlook,
  timeline: Timeline,
) -> Bool {
  (load, count) = (@load(timeline), schedule.slots.size)
  schedule.outcome is :dropped(_) or any usual in 0..=count {
    @is_nearest_start(usual, timeline, count) and any best in 0..=count {
      stays = left.plus(usual, load).lasts() and not left.leaves_as_much(load, best, usual)
      @is_best_start(best, usual, left, timeline)
        and @runs_whole(schedule, timeline, if stays { usual } else { best })
    }
  }
}

// Whether the cycle could run from `best`, and from no start that's preferable.
spec fn Cycle.is_best_start(
  self,
  best: Int,
  usual: Int,
  left: Outlook,
  timeline: Timeline,
) -> Bool {
  (load, count) = (@load(timeline), left.slots.size)
  @may_start(best, timeline, count) and left.plus(best, load).lasts() and every other in 0..count {
    if @may_start(other, timeline, count) and left.plus(other, load).lasts() {
      start_cost(left, load, best, usual) <= start_cost(left, load, other, usual)
    }
  }
}

// The least strain is preferable, then the nearest to `usual`, and then the earlier.
spec fn start_cost(left: Outlook, load: [Int], first: Int, usual: Int) -> ((Int, Int), Int, Int) {
  (left.strain(first, load), (first - usual).abs(), first)
}

// Whether the cycle leaves the battery no emptier than it would from its preferred start.
spec fn Cycle.costs_battery_no_more(
  self,
  schedule: Schedule,
  left: Outlook,
  timeline: Timeline,
) -> Bool {
  any first in 0..schedule.slots.size {
    @runs_whole(schedule, timeline, first)
      and left.leaves_as_much(@load(timeline), first, @preferred_slot(timeline))
  }
}

spec fn Cycle.can_run_nowhere(self, left: Outlook, timeline: Timeline, plan_size: Int) -> Bool {
  every first in 0..plan_size {
    if @may_start(first, timeline, plan_size) { not left.plus(first, @load(timeline)).lasts() }
  }
}

spec fn Cycle.is_nearest_start(self, first: Int, timeline: Timeline, plan_size: Int) -> Bool {
  preferred = @preferred_slot(timeline)
  @may_start(first, timeline, plan_size) and every other in 0..plan_size {
    if @may_start(other, timeline, plan_size) {
      (first - preferred).abs() <= (other - preferred).abs()
    }
  }
}

spec fn is_shed_whole(schedule: Schedule, first: Int, count: Int, reason: Reason) -> Bool {
  every at, use in schedule.slots {
    use == if first <= at < first + count { Use.shed(reason) } else { :off }
  }
}

// Gives the cycle its best start, or drops it if the budget can carry none.
pub fn Cycle.place(self, edit budget: Budget, timeline: Timeline) -> Schedule {
  spec before = old budget.slots
  spec left = (old budget).outlook()

  claim budget.battery == old budget.battery
  claim result.slots.size == budget.slots.size == before.size
  claim every at, slot in budget.slots { slot.adds_to(before[at], result.watts_at(at)) }
  claim @is_followed_by(result, timeline)
  claim @gets_all_it_can(result, left, timeline)
  claim @has_right_start(result, left, timeline)

  (timing, count) = (@timing(timeline), budget.slots.size)
  (earliest, latest) = timing.starts_within(count)
    else return Schedule { outcome: :dropped(:outside_window), slots: List.filled(count, Use.off) }

  watts = @watts_by_slot(timing, timeline)
  usual = timing.preferred.clamp(earliest, latest)
  prove watts == @load(timeline)
  usual_refusal = budget.refusal(usual, watts)
  best = best_start(edit budget, watts, earliest, latest, usual) else usual
  prove @is_nearest_start(usual, timeline, count)
  prove if left.plus(best, watts).lasts() { @is_best_start(best, usual, left, timeline) }

  // A start that drains less can still cost more, by using sun that would have been stored.
  stays = usual_refusal is none and not budget.leaves_as_much(watts, best, usual)
  first = if stays { usual } else { best }
  end = first + watts.size

  if budget.admit(first, watts) is some(reason) {
    slots = List.filled_by(count, at => if first <= at < end { Use.shed(reason) } else { :off })
    return Schedule { outcome: :dropped(reason), slots }
  }

  outcome: Outcome = if first == timing.preferred {
    :as_wanted
  } else if usual != timing.preferred {
    :moved(:outside_window)
  } else {
    :moved(usual_refusal else :spares_battery)
  }

  slots =
    List.filled_by(count, at => if first <= at < end { Use.on(watts[at - first]) } else { :off })
  schedule = Schedule { outcome, slots }
  prove @runs_whole(schedule, timeline, first)
  schedule
}

fn Cycle.watts_by_slot(self, timing: Timing, timeline: Timeline) -> List<Watts> {
  proved require @is_timed_by(timing, timeline)

  claim result.size == timing.slot_count == @load(timeline).size
  claim every at, watts in result { watts == @load(timeline)[at] }

  (slot_minutes, missed) = (timeline.slot_minutes, timing.minutes_missed)
  var watts = List<Watts>.filled(timing.slot_count, 0)

  // The minutes until the stage begins, which are negative if it already has.
  var begins: Int = -@minutes_done
  for index, stage in @stages {
    invariant begins == @minutes_before(index) - @minutes_done
    invariant every slot, planned in watts { planned == @peak_in_slot(index, slot, timeline) }

    ends = begins + stage.minutes
    if ends > 0 {
      for at in (missed + max(begins, 0)) / slot_minutes..(missed + ends).ceil_div(slot_minutes) {
        watts[at] = max(watts[at], stage.watts)
      }
    }

    begins = ends
  }

  watts
}

// Of the starts that the budget can carry, returns the one with the least strain. A tie goes to the
// nearest to `usual`, and then to the earlier.
fn best_start(
  edit budget: Budget,
  watts: [Watts],
  earliest: Size,
  latest: Size,
  usual: Size,
) -> Int? {
  spec left = (old budget).outlook()

  claim budget.battery == old budget.battery and budget.slots == old budget.slots
  claim if result is some(first) {
    earliest <= first <= latest and left.plus(first, watts).lasts()
  }

  claim if result is none {
    every first in earliest..=latest { not left.plus(first, watts).lasts() }
  }

  claim if result is some(first) {
    every other in earliest..=latest {
      if left.plus(other, watts).lasts() {
        start_cost(left, watts, first, usual) <= start_cost(left, watts, other, usual)
      }
    }
  }

  var best: Int? = none, best_cost = ((0, 0), 0)
  for first in earliest..latest + 1 {
    invariant if best is some(found) {
      earliest <= found < first and best_cost == (left.strain(found, watts), (found - usual).abs())
    }

    invariant every other in earliest..first {
      if left.plus(other, watts).lasts() {
        best is some(found)
          and start_cost(left, watts, found, usual) <= start_cost(left, watts, other, usual)
      }
    }

    cost = (strain(budget, first, watts), (first - usual).abs())
    if (best is none or cost < best_cost) and budget.refusal(first, watts) is none {
      (best, best_cost) = (first, cost)
    }
  }

  best
}

// Returns the extra energy that a load would drain from the battery, and then how much of the load
// falls in cuts, where even sun that it uses might have charged the battery.
fn strain(budget: Budget, first: Size, watts: [Watts]) -> (Int, Int) {
  claim result == budget.outlook().strain(first, watts)

  var drained_wh = 0, watts_in_cuts = 0
  for offset, added in watts {
    invariant (drained_wh, watts_in_cuts) == budget.outlook().strain(first, watts[..offset])

    slot = budget.slots[first + offset]
    if not slot.is_cut { continue }
    drained_wh += min(budget.battery.best_gain(slot), 0)
      - min(budget.battery.best_gain(slot.plus(added)), 0)
    watts_in_cuts += added
  }

  (drained_wh, watts_in_cuts)
}
