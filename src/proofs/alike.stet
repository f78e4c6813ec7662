// Why two outlooks that differ only while the grid is on give the same answers, whatever their
// lengths.

part of outlook

// Whether the battery faces the same in both. One may go on after the other's end, with nothing
// for the battery to do.
pub spec fn Outlook.is_like(self, other: Outlook) -> Bool {
  @battery == other.battery and @is_matched_by(other) and other.is_matched_by(self)
}

spec fn Outlook.is_matched_by(self, other: Outlook) -> Bool {
  every at, slot in @slots {
    if other.slots.get(at) is some(twin) {
      slot.kept_wh >= 0
        and twin == if slot.is_cut { slot } else { Demand { ..slot, load_w: twin.load_w } }
    } else {
      not slot.is_cut and slot.kept_wh == 0
    }
  }
}

// Whether even the loads on the grid are the same in each slot that both have, of the first
// `count`.
pub spec fn Outlook.agrees_with(self, other: Outlook, count: Int) -> Bool {
  count >= 0 and every at in 0..min(count, min(@slots.size, other.slots.size)) {
    @slots[at] == other.slots[at]
  }
}

pub spec fn Outlook.has_no_cut_from(self, first: Int) -> Bool {
  every at, slot in @slots { at < first or not slot.is_cut }
}

pub proof fn alike_with_load(a: Outlook, b: Outlook, first: Int, watts: [Int]) {
  require a.is_like(b)

  claim a.plus(first, watts).is_like(b.plus(first, watts))
}

pub proof fn alike_are_as_full(a: Outlook, b: Outlook, count: Int) {
  require a.is_like(b), 0 <= count <= min(a.slots.size, b.slots.size)

  claim a.fullest(count) == b.fullest(count)
}

pub proof fn alike_last_alike(a: Outlook, b: Outlook, at: Int, charge: Int) {
  require a.is_like(b), 0 <= at, 0 <= charge
  decreases a.slots.size + b.slots.size - at

  claim a.lasts_from(at, charge) == b.lasts_from(at, charge)

  if at < max(a.slots.size, b.slots.size) {
    slot = if at < a.slots.size { a.slots[at] } else { b.slots[at] }
    after = slot.charge_after(a.battery, charge)
    if after >= 0 { alike_last_alike(a, b, at + 1, after) }
  }
}

pub proof fn alike_carry_alike(a: Outlook, b: Outlook, first: Int, watts: [Int]) {
  require a.is_like(b)

  claim a.plus(first, watts).lasts() == b.plus(first, watts).lasts()

  alike_last_alike(a.plus(first, watts), b.plus(first, watts), 0, a.battery.charge_wh)
}

pub proof fn alike_refuse_alike(
  a: Outlook,
  b: Outlook,
  first: Int,
  watts: [Int],
  x: Reason,
  y: Reason,
) {
  require a.is_like(b), 0 <= first, first + watts.size <= min(a.slots.size, b.slots.size)
  require a.refuses(first, watts, x), b.refuses(first, watts, y)

  claim x == y

  (loaded_a, loaded_b) = (a.plus(first, watts), b.plus(first, watts))
  prove every at in first..first + watts.size {
    a.obstacle(loaded_a, at) == b.obstacle(loaded_b, at)
  } by {
    alike_are_as_full(loaded_a, loaded_b, at)
    if loaded_a.broken_limit(at) is none {
      alike_last_alike(a, b, at + 1, loaded_a.fullest(at + 1))
    }
  }
}

pub proof fn alike_strain_alike(a: Outlook, b: Outlook, first: Int, watts: [Int]) {
  require a.is_like(b)

  claim a.strain(first, watts) == b.strain(first, watts)

  prove every offset in 0..watts.size {
    a.is_cut(first + offset) == b.is_cut(first + offset)
      and a.extra_drain(first + offset, watts[offset])
        == b.extra_drain(first + offset, watts[offset])
  }
}

pub proof fn alike_leave_alike(a: Outlook, b: Outlook, watts: [Int], first: Int, other: Int) {
  spec both_over = max(first, other) + watts.size

  require a.is_like(b), 0 <= both_over <= min(a.slots.size, b.slots.size)

  claim a.leaves_as_much(watts, first, other) == b.leaves_as_much(watts, first, other)

  alike_with_load(a, b, first, watts)
  alike_are_as_full(a.plus(first, watts), b.plus(first, watts), both_over)

  // In each outlook, the start that's ahead once both are over stays ahead.
  lead_is_kept(a, watts, first, other)
  lead_is_kept(b, watts, first, other)
}

proof fn lead_is_kept(outlook: Outlook, watts: [Int], first: Int, other: Int) {
  spec both_over = max(first, other) + watts.size
  spec is_ahead =
    outlook.plus(first, watts).fullest(both_over) >= outlook.plus(other, watts).fullest(both_over)

  require 0 <= both_over <= outlook.slots.size

  claim outlook.leaves_as_much(watts, first, other) == is_ahead
}

// No start is easier on the battery than one after the last cut.
pub proof fn grid_is_easiest(outlook: Outlook, watts: [Int], first: Int, other: Int) {
  require outlook.is_like(outlook),
    outlook.has_no_cut_from(first),
    every added in watts { added >= 0 }

  claim outlook.strain(first, watts) <= outlook.strain(other, watts)
  claim if outlook.plus(other, watts).lasts() { outlook.plus(first, watts).lasts() }

  prove every offset in 0..watts.size {
    outlook.extra_drain(first + offset, watts[offset]) == 0 and not outlook.is_cut(first + offset)
  }

  prove every offset in 0..watts.size { outlook.extra_drain(other + offset, watts[offset]) >= 0 }

  charge = outlook.battery.charge_wh
  lasts_without(outlook, other, watts, 0, charge, charge)
  alike_last_alike(outlook, outlook.plus(first, watts), 0, charge)
}

// Nothing is needed after the other outlook's end.
pub proof fn alike_need_alike(a: Outlook, b: Outlook, at: Int, in_a: Int, in_b: Int) {
  require a.is_like(b), 0 <= at < a.slots.size, a.is_least_after(at, in_a)
  require if at < b.slots.size { b.is_least_after(at, in_b) } else { in_b == 0 }

  claim in_a == in_b

  alike_last_alike(a, b, at + 1, in_a)
  alike_last_alike(a, b, at + 1, in_b)
}

pub proof fn alike_keep_all_alike(a: Outlook, b: Outlook, in_a: [Bool], in_b: [Bool]) {
  require a.is_like(b), in_a.size == a.slots.size, in_b.size == b.slots.size
  require every at in 0..max(in_a.size, in_b.size) {
    (in_a.get(at) else false) == (in_b.get(at) else false)
  }

  require every at, short in in_a {
    if short { a.fullest(at + 1) >= 0 }
  }

  claim a.keeping_all_in(in_a).is_like(b.keeping_all_in(in_b))

  prove every at in 0..min(a.slots.size, b.slots.size) { a.fullest(at + 1) == b.fullest(at + 1) }
}

pub proof fn alike_keep_alike(a: Outlook, b: Outlook, in_a: [Int], in_b: [Int]) {
  require a.is_like(b), in_a.size == a.slots.size, in_b.size == b.slots.size
  require every at, kept_wh in in_a { 0 <= kept_wh == (in_b.get(at) else 0) }
  require every at, kept_wh in in_b { 0 <= kept_wh == (in_a.get(at) else 0) }

  claim a.keeping(in_a).is_like(b.keeping(in_b))
}
