// Why going through a sorted list gives a quota the right slots, and why those do no harm.

part of quota

import ../outlook { lasts_with_less }

spec fn Quota.is_in_order(self, order: [Int], left: Outlook, timeline: Timeline) -> Bool {
  (every at in order { 0 <= at < left.slots.size }) and every later in 0..order.size {
    every earlier in 0..later { @tries_before(order[earlier], order[later], left, timeline) }
  }
}

// Whether these are just the allowed slots, in the order that they're tried.
spec fn Quota.tries_in(self, order: [Int], left: Outlook, timeline: Timeline) -> Bool {
  @is_in_order(order, left, timeline)
    and every at in 0..left.slots.size { @allows(at, timeline) == order.has(at) }
}

// Whether a `Walk` has marked just the eligible slots among the first `tried` of `order`.
spec fn is_walk_so_far(marks: [Bool], order: [Int], tried: Int, eligible: [Bool]) -> Bool {
  0 <= tried <= order.size and marks.size == eligible.size and every at, is_marked in marks {
    is_marked == (eligible[at] and any turn in 0..tried { order[turn] == at })
  }
}

// Whether minutes were still wanted when the last of the first `tried` slots had its turn.
spec fn last_step_was_needed(
  marks: [Bool],
  wanted: Int,
  order: [Int],
  tried: Int,
  timeline: Timeline,
) -> Bool {
  last = order.get(tried - 1) else return true
  0 <= last < marks.size and time_in(marks.with_item_at(last, false), timeline) < wanted
}

// Whether the marked slots are the first eligible ones in `order` that make up the minutes that are
// `wanted`, or all of them if they don't.
spec fn is_finished_walk(
  marks: [Bool],
  wanted: Int,
  order: [Int],
  eligible: [Bool],
  timeline: Timeline,
) -> Bool {
  any tried in 0..=order.size {
    is_walk_so_far(marks, order, tried, eligible)
      and last_step_was_needed(marks, wanted, order, tried, timeline)
      and (tried == order.size or time_in(marks, timeline) >= wanted)
  }
}

spec fn not_in(marks: [Bool]) -> [Bool] { marks.map(is_marked => not is_marked) }

spec fn Quota.load_in(self, taken: [Bool]) -> [Int] {
  taken.map(is_taken => if is_taken { Int(@watts) } else { 0 })
}

// All the slots that are taken so far were tried before the next.
proof fn next_is_judged(
  quota: Quota,
  order: [Int],
  turn: Int,
  taken: [Bool],
  left: Outlook,
  timeline: Timeline,
) {
  require 0 <= turn < order.size,
    taken.size == left.slots.size,
    quota.is_in_order(order, left, timeline)
  require is_walk_so_far(taken, order, turn, quota.takable(taken, left, timeline))

  spec at = order[turn]
  claim not taken[at]
  claim left.plus(0, quota.load_in(taken)).plus(at, [quota.watts])
    == left.plus(0, quota.load_when_trying(at, taken, left, timeline))
}

// Taking a slot doesn't change whether those that were tried before it could be taken.
proof fn next_is_taken(
  quota: Quota,
  order: [Int],
  turn: Int,
  taken: [Bool],
  left: Outlook,
  timeline: Timeline,
) {
  require 0 <= turn < order.size,
    taken.size == left.slots.size,
    quota.is_in_order(order, left, timeline)
  require is_walk_so_far(taken, order, turn, quota.takable(taken, left, timeline))

  spec next = taken.with_item_at(order[turn], quota.can_take(order[turn], taken, left, timeline))
  claim is_walk_so_far(next, order, turn + 1, quota.takable(next, left, timeline))

  prove every done in 0..=turn {
    quota.can_take(order[done], next, left, timeline)
      == quota.can_take(order[done], taken, left, timeline)
  } by {
    prove not quota.tries_before(order[turn], order[done], left, timeline)
  }
}

proof fn walk_finds_best_slots(
  quota: Quota,
  marks: [Bool],
  wanted: Int,
  order: [Int],
  eligible: [Bool],
  left: Outlook,
  timeline: Timeline,
) {
  require quota.tries_in(order, left, timeline), marks.size == left.slots.size
  require is_finished_walk(marks, wanted, order, eligible, timeline)

  claim quota.are_best_slots(marks, wanted, eligible, left, timeline)
}

// If the taken slots fit together, each fits beside those that are earlier in time.
proof fn earlier_slots_fit(quota: Quota, taken: [Bool], earlier: [Int], left: Outlook) {
  spec at = earlier.size

  require at < taken.size == left.slots.size, taken[at], earlier == quota.load_in(taken)[..at]
  require left.plus(0, quota.load_in(taken)).lasts()

  claim left.plus(0, earlier).plus(at, [quota.watts]).lasts()

  so_far = quota.load_in(range_list(0, taken.size).map(slot => slot <= at and taken[slot]))
  prove left.plus(0, earlier).plus(at, [quota.watts]) == left.plus(0, so_far)
  lasts_with_less(left, so_far, quota.load_in(taken))
}

// A slot that didn't fit beside some of the quota's others doesn't fit beside them all.
proof fn no_slot_can_be_added(quota: Quota, uses: [Use], left: Outlook, timeline: Timeline) {
  require uses.size == left.slots.size, quota.is_followed_by(uses, timeline)
  require quota.takes_first_that_fit(on_in(uses), left, timeline)

  claim time_in(on_in(uses), timeline) >= quota.minutes
    or quota.can_add_no_slot(uses, left, timeline)

  prove every at in 0..uses.size {
    if left.plus(0, load_of(uses).with_item_at(at, quota.watts)).lasts() {
      quota.rules_out(at, left) or quota.takable(on_in(uses), left, timeline)[at]
    }
  } by {
    lasts_with_less(
      left,
      quota.load_when_trying(at, on_in(uses), left, timeline),
      load_of(uses).with_item_at(at, quota.watts),
    )
  }
}

proof fn battery_is_last_resort(quota: Quota, uses: [Use], left: Outlook, timeline: Timeline) {
  require uses.size == left.slots.size, quota.is_followed_by(uses, timeline)
  require quota.takes_first_that_fit(on_in(uses), left, timeline)

  claim quota.uses_battery_as_last_resort(uses, left, timeline)

  taken = on_in(uses)
  prove every at in 0..uses.size {
    if taken[at] and left.is_cut(at) {
      (not quota.off_battery or left.extra_drain(at, quota.watts) == 0)
        and every other in 0..uses.size {
          if quota.allows(other, timeline) and not left.is_cut(other) { taken[other] }
        }
    }
  } by {
    prove quota.can_take(at, taken, left, timeline)
    prove every other in 0..uses.size {
      if quota.allows(other, timeline) and not left.is_cut(other) { taken[other] }
    } by {
      lasts_with_less(
        left,
        quota.load_when_trying(other, taken, left, timeline),
        quota.load_when_trying(at, taken, left, timeline),
      )
    }
  }
}
