// Why a quota does the same in two plans that both hold its window, whatever their lengths.

part of quota

import ../outlook { alike_carry_alike, alike_refuse_alike }

// Whether the outlooks are alike, and the same in their first `count` slots, which hold the window.
// Being alike isn't enough, since a load takes free sun even while the grid is on.
spec fn Quota.faces_the_same(self, a: Outlook, b: Outlook, timeline: Timeline, count: Int) -> Bool {
  a.is_like(b)
    and 0 <= count <= min(a.slots.size, b.slots.size)
    and @ends_within(count, timeline)
    and every at in 0..count { a.slots[at] == b.slots[at] }
}

pub proof fn quota_does_the_same(
  quota: Quota,
  a: Outlook,
  b: Outlook,
  in_a: Schedule,
  in_b: Schedule,
  timeline: Timeline,
  count: Int,
) {
  spec (x, y) = (in_a.slots, in_b.slots)

  require quota.faces_the_same(a, b, timeline, count),
    x.size == a.slots.size,
    y.size == b.slots.size
  require quota.is_followed_by(x, timeline), quota.has_right_slots(x, a, timeline)
  require quota.is_followed_by(y, timeline), quota.has_right_slots(y, b, timeline)

  claim every at in 0..count { x[at] == y[at] }

  prove every at in 0..count { on_in(x)[at] == on_in(y)[at] } by {
    taken_in_both(quota, a, b, on_in(x), on_in(y), timeline, count, at)
  }

  no_more_time(on_in(x), on_in(y), timeline)
  no_more_time(on_in(y), on_in(x), timeline)
  missing = quota.minutes - time_in(on_in(x), timeline)
  prove every at in 0..count { shed_in(x)[at] == shed_in(y)[at] } by {
    (of_a, of_b) = ((shed_in(x), unused_in(x)), (shed_in(y), unused_in(y)))
    marked_in_both(quota, a, b, of_a, of_b, missing, timeline, count, at)
    marked_in_both(quota, b, a, of_b, of_a, missing, timeline, count, at)
  }

  prove every at in 0..count { x[at] == y[at] } by {
    if x[at] is :shed(reason) and y[at] is :shed(other) {
      reasons_are_the_same(quota, a, b, at, load_of(x[..at]), reason, other)
    }
  }
}

// By induction on the order in which the slots are tried.
proof fn taken_in_both(
  quota: Quota,
  a: Outlook,
  b: Outlook,
  in_a: [Bool],
  in_b: [Bool],
  timeline: Timeline,
  count: Int,
  at: Int,
) {
  require quota.faces_the_same(a, b, timeline, count), 0 <= at < count
  require in_a.size == a.slots.size, quota.takes_first_that_fit(in_a, a, timeline)
  require in_b.size == b.slots.size, quota.takes_first_that_fit(in_b, b, timeline)
  decreases range_list(0, count).count(other => quota.tries_before(other, at, a, timeline))

  claim in_a[at] == in_b[at]

  prove every earlier in 0..count {
    if quota.tries_before(earlier, at, a, timeline) { in_a[earlier] == in_b[earlier] }
  } by {
    // This is why the recursion ends.
    fewer_are_tried_before(quota, a, count, earlier, at, timeline)
    taken_in_both(quota, a, b, in_a, in_b, timeline, count, earlier)
  }

  prove every slot in 0..count {
    if not quota.tries_before(at, slot, a, timeline) {
      quota.can_take(slot, in_a, a, timeline) == quota.can_take(slot, in_b, b, timeline)
    }
  } by {
    fits_in_both(quota, a, b, in_a, in_b, timeline, count, slot)
  }

  (of_a, of_b) =
    ((in_a, quota.takable(in_a, a, timeline)), (in_b, quota.takable(in_b, b, timeline)))
  marked_in_both(quota, a, b, of_a, of_b, quota.minutes, timeline, count, at)
  marked_in_both(quota, b, a, of_b, of_a, quota.minutes, timeline, count, at)
}

proof fn fewer_are_tried_before(
  quota: Quota,
  left: Outlook,
  count: Int,
  earlier: Int,
  at: Int,
  timeline: Timeline,
) {
  require quota.tries_before(earlier, at, left, timeline), 0 <= earlier, 0 <= count
  decreases count

  claim range_list(0, count).count(other => quota.tries_before(other, earlier, left, timeline))
      + Int(earlier < count)
    <= range_list(0, count).count(other => quota.tries_before(other, at, left, timeline))

  if count > 0 {
    fewer_are_tried_before(quota, left, count - 1, earlier, at, timeline)
  }
}

proof fn order_is_the_same(quota: Quota, a: Outlook, b: Outlook, timeline: Timeline, count: Int) {
  require quota.faces_the_same(a, b, timeline, count)

  claim every at in 0..count {
    a.is_cut(at) == b.is_cut(at)
      and a.free_sun(at, quota.watts) == b.free_sun(at, quota.watts)
      and a.free_sun_if_whole(at, quota.watts, timeline)
        == b.free_sun_if_whole(at, quota.watts, timeline)
  }
}

proof fn fits_in_both(
  quota: Quota,
  a: Outlook,
  b: Outlook,
  in_a: [Bool],
  in_b: [Bool],
  timeline: Timeline,
  count: Int,
  at: Int,
) {
  require quota.faces_the_same(a, b, timeline, count), 0 <= at < count
  require in_a.size == a.slots.size, every later in count..in_a.size { not in_a[later] }
  require in_b.size == b.slots.size, every later in count..in_b.size { not in_b[later] }
  require every earlier in 0..count {
    if quota.tries_before(earlier, at, a, timeline) { in_a[earlier] == in_b[earlier] }
  }

  claim quota.can_take(at, in_a, a, timeline) == quota.can_take(at, in_b, b, timeline)

  order_is_the_same(quota, a, b, timeline, count)
  load = quota.load_when_trying(at, in_a, a, timeline)
  prove b.plus(0, load) == b.plus(0, quota.load_when_trying(at, in_b, b, timeline))
  alike_carry_alike(a, b, 0, load)
}

// Each pair has a plan's marks, and the slots that were eligible. If the first plan still wanted
// minutes at this slot, so did the second, which had marked no others before it.
proof fn marked_in_both(
  quota: Quota,
  a: Outlook,
  b: Outlook,
  of_a: ([Bool], [Bool]),
  of_b: ([Bool], [Bool]),
  wanted: Int,
  timeline: Timeline,
  count: Int,
  at: Int,
) {
  spec (in_a, eligible_a) = (of_a.0, of_a.1)
  spec (in_b, eligible_b) = (of_b.0, of_b.1)

  require quota.faces_the_same(a, b, timeline, count), 0 <= at < count
  require in_a.size == a.slots.size, quota.are_best_slots(in_a, wanted, eligible_a, a, timeline)
  require in_b.size == b.slots.size, quota.are_best_slots(in_b, wanted, eligible_b, b, timeline)
  require every slot in 0..count {
    quota.tries_before(at, slot, a, timeline) or eligible_a[slot] == eligible_b[slot]
  }

  claim if in_a[at] { in_b[at] }

  order_is_the_same(quota, a, b, timeline, count)
  if in_a[at] and not in_b[at] {
    // The first plan went on to this slot, so it passed over none that was eligible before it.
    prove every other in 0..in_b.size {
      if in_b[other] and quota.tries_before(other, at, b, timeline) {
        other < count and in_a[other]
      }
    } by {
      if other < count and quota.tries_before(other, at, a, timeline) {
        no_more_time(
          quota.marks_before(other, in_a, a, timeline),
          quota.marks_before(at, in_a, a, timeline),
          timeline,
        )
      }
    }

    no_more_time(
      quota.marks_before(at, in_b, b, timeline),
      quota.marks_before(at, in_a, a, timeline),
      timeline,
    )
  }
}

proof fn no_more_time(few: [Bool], many: [Bool], timeline: Timeline) {
  require every at, is_marked in few { not is_marked or (at < many.size and many[at]) }
  decreases few.size + many.size

  claim time_in(few, timeline) <= time_in(many, timeline)

  // By induction, leaving off the last slot that either has.
  last = max(few.size, many.size) - 1
  if last >= 0 {
    no_more_time(few[..min(last, few.size)], many[..min(last, many.size)], timeline)
  }
}

proof fn reasons_are_the_same(
  quota: Quota,
  a: Outlook,
  b: Outlook,
  at: Int,
  earlier: [Int],
  x: Reason,
  y: Reason,
) {
  require a.is_like(b), 0 <= at < min(a.slots.size, b.slots.size), a.slots[at] == b.slots[at]
  require quota.is_right_reason(x, at, earlier, a), quota.is_right_reason(y, at, earlier, b)

  claim x == y

  prove quota.rules_out(at, a) == quota.rules_out(at, b)

  (left_a, left_b) = (a.plus(0, earlier), b.plus(0, earlier))
  alike_carry_alike(left_a, left_b, at, [quota.watts])
  if not quota.rules_out(at, a) and not left_a.plus(at, [quota.watts]).lasts() {
    alike_refuse_alike(left_a, left_b, at, [quota.watts], x, y)
  }
}
