// Why the battery does the same in two plans whose loads are the same.

part of charging

import ../outlook { alike_need_alike }

pub proof fn charges_are_the_same(a: Outlook, b: Outlook, in_a: [Slot], in_b: [Slot], count: Int) {
  require a.is_like(b), 0 <= count
  require every at in 0..count {
    is_charged_for(a, in_a, at) and is_charged_for(b, in_b, at) and a.slots[at] == b.slots[at]
  }

  decreases count

  claim every at in 0..count { in_a[at].battery_wh == in_b[at].battery_wh }

  if count > 0 {
    last = count - 1
    charges_are_the_same(a, b, in_a, in_b, last)
    prove every x in 0..=a.battery.capacity_wh {
      every y in 0..=a.battery.capacity_wh {
        if a.is_least_after(last, x) and b.is_least_after(last, y) { x == y }
      }
    } by {
      alike_need_alike(a, b, last, x, y)
    }
  }
}
