// Why a cycle does the same in two plans that have room for it, whatever their lengths.

part of cycle

import ../outlook {
  alike_carry_alike, alike_leave_alike, alike_refuse_alike, alike_strain_alike, grid_is_easiest,
}

// Whether the plan holds each start up to `furthest`, or else ends with a better one.
pub spec fn Cycle.has_room_in(self, left: Outlook, timeline: Timeline, furthest: Int) -> Bool {
  count = left.slots.size
  last = count - @load(timeline).size
  (@may_start(last, timeline, count)
      and last >= @preferred_slot(timeline)
      and left.has_no_cut_from(last))
    or every first in 0..=furthest {
      if @allows_start(first, timeline) { @may_start(first, timeline, count) }
    }
}

pub proof fn cycle_does_the_same(
  job: Cycle,
  a: Outlook,
  b: Outlook,
  in_a: Schedule,
  in_b: Schedule,
  timeline: Timeline,
  furthest: Int,
) {
  require a.is_like(b), a.has_no_cut_from(furthest)
  require job.is_placed(in_a, a, timeline, furthest), job.is_placed(in_b, b, timeline, furthest)

  claim in_a.agrees_with(in_b, furthest)

  prove every at in 0..min(furthest, min(a.slots.size, b.slots.size)) {
    in_a.slots[at] == in_b.slots[at]
  } by {
    if in_a.slots[at] is not :off {
      use_is_shared(job, a, b, in_a, in_b, timeline, furthest, at)
    } else if in_b.slots[at] is not :off {
      use_is_shared(job, b, a, in_b, in_a, timeline, furthest, at)
    }
  }
}

// All that's claimed of a cycle's schedule, in a plan that has room for it.
spec fn Cycle.is_placed(
  self,
  schedule: Schedule,
  left: Outlook,
  timeline: Timeline,
  furthest: Int,
) -> Bool {
  schedule.slots.size == left.slots.size
    and @has_room_in(left, timeline, furthest)
    and @is_followed_by(schedule, timeline)
    and @gets_all_it_can(schedule, left, timeline)
    and @has_right_start(schedule, left, timeline)
}

// Where the cycle is on or shed in one plan, it's the same in the other. Both have the same usual
// start, and the same best one or none.
proof fn use_is_shared(
  job: Cycle,
  a: Outlook,
  b: Outlook,
  in_a: Schedule,
  in_b: Schedule,
  timeline: Timeline,
  furthest: Int,
  at: Int,
) {
  require a.is_like(b), a.has_no_cut_from(furthest), b.has_no_cut_from(furthest)
  require job.is_placed(in_a, a, timeline, furthest), job.is_placed(in_b, b, timeline, furthest)
  require 0 <= at < min(furthest, min(a.slots.size, b.slots.size)), in_a.slots[at] is not :off

  claim in_a.slots[at] == in_b.slots[at]

  load = job.load(timeline)
  if range_list(0, a.slots.size)
        .first_where(first => job.is_nearest_start(first, timeline, a.slots.size))
      is some(usual) {
    prove every other in 0..a.slots.size {
      if job.is_nearest_start(other, timeline, a.slots.size) { other == usual }
    } by {
      nearest_is_unique(job, timeline, a.slots.size, usual, other)
    }

    if in_a.outcome is :dropped(reason) {
      nearest_is_shared(job, a, b, timeline, furthest, usual)
      prove every other in 0..b.slots.size {
        if job.is_nearest_start(other, timeline, b.slots.size) { other == usual }
      }

      prove every best in 0..b.slots.size { not job.is_best_start(best, usual, b, timeline) } by {
        if job.is_best_start(best, usual, b, timeline) {
          best_is_shared(job, b, a, timeline, furthest, usual, best)
        }
      }

      // With no best start, it's dropped in the other plan too.
      prove in_b.outcome is :dropped(_)
      if in_b.outcome is :dropped(other_reason) {
        alike_refuse_alike(a, b, usual, load, reason, other_reason)
      }
    } else if range_list(0, a.slots.size)
          .first_where(first => job.is_best_start(first, usual, a, timeline))
        is some(best) {
      prove every other in 0..a.slots.size {
        if job.is_best_start(other, usual, a, timeline) { other == best }
      }

      stays = a.plus(usual, load).lasts() and not a.leaves_as_much(load, best, usual)
      first = if stays { usual } else { best }
      prove job.runs_whole(in_a, timeline, first)

      // A usual start after the cuts would be the best too, and `at` would be before it.
      if usual >= furthest { grid_is_easiest(a, load, usual, best) }
      prove usual < furthest
      nearest_is_shared(job, a, b, timeline, furthest, usual)
      prove every other in 0..b.slots.size {
        if job.is_nearest_start(other, timeline, b.slots.size) { other == usual }
      }

      best_is_shared(job, a, b, timeline, furthest, usual, best)
      prove every other in 0..b.slots.size {
        if job.is_best_start(other, usual, b, timeline) { other == best }
      } by {
        best_is_shared(job, b, a, timeline, furthest, usual, other)
        alike_strain_alike(a, b, best, load)
        alike_strain_alike(a, b, other, load)
      }

      alike_leave_alike(a, b, load, best, usual)
    }
  }
}

// A cycle's starts have no gaps, so the nearest has none beside it on the preferred start's side.
proof fn nearest_has_no_nearer_neighbor(job: Cycle, timeline: Timeline, count: Int, first: Int) {
  spec preferred = job.preferred_slot(timeline)

  claim job.is_nearest_start(first, timeline, count)
    == (job.may_start(first, timeline, count)
      and not (first < preferred and job.may_start(first + 1, timeline, count))
      and not (first > preferred and job.may_start(first - 1, timeline, count)))
}

proof fn nearest_is_unique(job: Cycle, timeline: Timeline, count: Int, first: Int, other: Int) {
  require job.is_nearest_start(first, timeline, count), job.is_nearest_start(other, timeline, count)

  claim first == other

  nearest_has_no_nearer_neighbor(job, timeline, count, first)
}

proof fn nearest_is_shared(
  job: Cycle,
  a: Outlook,
  b: Outlook,
  timeline: Timeline,
  furthest: Int,
  usual: Int,
) {
  require job.has_room_in(a, timeline, furthest), job.has_room_in(b, timeline, furthest)
  require job.is_nearest_start(usual, timeline, a.slots.size), usual < furthest

  claim job.is_nearest_start(usual, timeline, b.slots.size)

  nearest_has_no_nearer_neighbor(job, timeline, a.slots.size, usual)
}

// A start that the other plan lacks would lose to that plan's last, which is after the cuts.
proof fn best_is_shared(
  job: Cycle,
  a: Outlook,
  b: Outlook,
  timeline: Timeline,
  furthest: Int,
  usual: Int,
  best: Int,
) {
  spec load = job.load(timeline)

  require a.is_like(b), b.has_no_cut_from(furthest), job.has_room_in(b, timeline, furthest)
  require job.may_start(usual, timeline, b.slots.size), usual < furthest
  require job.is_best_start(best, usual, a, timeline)

  claim job.may_start(best, timeline, b.slots.size) and b.plus(best, load).lasts()

  alike_carry_alike(a, b, best, load)
  last = b.slots.size - load.size
  if best > last {
    prove job.may_start(last + 1, timeline, a.slots.size)
    grid_is_easiest(a, load, last, best)
    prove start_cost(a, load, last, usual) < start_cost(a, load, best, usual)
  }
}
