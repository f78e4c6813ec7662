// How an outlook's answer follows from its parts, and changes with its loads.

part of outlook

// The battery lasts just if it gets through the first slots, and lasts from where those leave it.
pub proof fn lasts_in_two_parts(outlook: Outlook, count: Int) {
  require 0 <= count <= outlook.slots.size

  claim outlook.lasts()
    == ((every at in 0..count { outlook.broken_limit(at) is none })
      and outlook.lasts_from(count, outlook.fullest(count)))
}

// Where a load goes short, the least that's enough is all that the battery can hold by then.
pub proof fn short_slots_keep_all(outlook: Outlook, is_short: [Bool], at: Int, least: Int) {
  require 0 <= at < outlook.slots.size == is_short.size
  require outlook.keeping_all_in(is_short).is_least_after(at, least)

  claim if is_short[at] { least >= outlook.fullest(at + 1) }
}

// A later slot has no say in how full the battery can be.
pub proof fn same_start(a: Outlook, b: Outlook, count: Int) {
  require a.battery == b.battery, 0 <= count <= min(a.slots.size, b.slots.size)
  require every at in 0..count { a.slots[at].gain(a.battery) == b.slots[at].gain(b.battery) }

  claim a.fullest(count) == b.fullest(count)
}

// Taking a load away, or starting with more charge, never hurts.
pub proof fn lasts_without(
  outlook: Outlook,
  first: Int,
  watts: [Int],
  at: Int,
  less: Int,
  more: Int,
) {
  require every added in watts { added >= 0 }
  require 0 <= at, less <= more
  decreases outlook.slots.size - at

  claim if outlook.plus(first, watts).lasts_from(at, less) { outlook.lasts_from(at, more) }

  if at < outlook.slots.size {
    (battery, light, heavy) =
      (outlook.battery, outlook.slots[at], outlook.plus(first, watts).slots[at])

    // More load never gains more, so the lighter one stays ahead.
    prove heavy.gain(battery) <= light.gain(battery)
    (less_after, more_after) =
      (heavy.charge_after(battery, less), light.charge_after(battery, more))
    lasts_without(outlook, first, watts, at + 1, less_after, more_after)
  }
}

// A load that's over has no say in the later slots.
pub proof fn same_end(outlook: Outlook, first: Int, watts: [Int], at: Int, charge: Int) {
  require 0 <= at, first + watts.size <= at
  decreases outlook.slots.size - at

  claim outlook.plus(first, watts).lasts_from(at, charge) == outlook.lasts_from(at, charge)

  if at < outlook.slots.size {
    same_end(outlook, first, watts, at + 1, outlook.slots[at].charge_after(outlook.battery, charge))
  }
}

// If the battery lasts with one load, it lasts with any that's no heavier in the cuts.
pub proof fn lasts_with_less(outlook: Outlook, light: [Int], heavy: [Int]) {
  require light.size == heavy.size == outlook.slots.size
  require every at, slot in outlook.slots { not slot.is_cut or light[at] <= heavy[at] }

  claim if outlook.plus(0, heavy).lasts() { outlook.plus(0, light).lasts() }

  (a, b) = (outlook.plus(0, light), outlook.plus(0, heavy))
  prove every at in 0..a.slots.size { b.slots[at].gain(b.battery) <= a.slots[at].gain(a.battery) }
  prove every count in 0..=a.slots.size { b.fullest(count) <= a.fullest(count) }
  prove every at in 0..a.slots.size {
    if b.broken_limit(at) is none { a.broken_limit(at) is none }
  }

  lasts_in_two_parts(a, a.slots.size)
  lasts_in_two_parts(b, b.slots.size)
}
