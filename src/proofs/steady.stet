// Why a steady load does the same in two plans, whatever their lengths.

part of steady

import ../outlook { alike_carry_alike, alike_refuse_alike }

pub proof fn steady_does_the_same(
  load: Steady,
  a: Outlook,
  b: Outlook,
  in_a: Schedule,
  in_b: Schedule,
  timeline: Timeline,
  count: Int,
) {
  require a.is_like(b), in_a.slots.size == a.slots.size, in_b.slots.size == b.slots.size
  require load.is_followed_by(in_a.slots, timeline), load.gets_all_it_can(in_a, a)
  require load.is_followed_by(in_b.slots, timeline), load.gets_all_it_can(in_b, b)
  require 0 <= count <= min(a.slots.size, b.slots.size)
  decreases count

  claim in_a.slots[..count] == in_b.slots[..count]

  if count > 0 {
    at = count - 1
    steady_does_the_same(load, a, b, in_a, in_b, timeline, at)
    earlier = load_of(in_a.slots[..at])
    (left_a, left_b) = (a.plus(0, earlier), b.plus(0, earlier))
    alike_carry_alike(left_a, left_b, at, [load.watts])
    if in_a.slots[at] is :shed(x) and in_b.slots[at] is :shed(y) {
      alike_refuse_alike(left_a, left_b, at, [load.watts], x, y)
    }
  }
}
