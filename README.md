# Power Cut Battery Plan

This library for C fits a household's appliances around announced power cuts, so that the battery lasts. You give it the outages, the solar forecast, the battery and the ranked appliances. It returns a timetable of equal *slots* with the expected charge, and says what runs, what moves, what's dropped and why. It keeps no state, and measuring and switching are up to you.

## Make a plan

[hosts/c/example.c](hosts/c/example.c) plans for a fridge and a television, ten minutes into a cut. Times are seconds since 1970, power is in W and energy is in Wh.

```c
#include <stdio.h>

#include "powercut.h"

int main(void) {
  int64_t six_pm = 1799251200;        // 18:00 on 6 January 2027, in Johannesburg.
  int64_t now = six_pm + 10 * 60;     // A daemon would use time(NULL).
  int64_t start = now - now % 1800;   // The clock's latest half hour.

  powercut_Period cut = {.start = six_pm, .end = six_pm + 2 * 3600};
  powercut_PeriodList during_cut = {.data = &cut, .size = 1};
  powercut_Appliance fridge = {.kind = powercut_Appliance_steady,
                               .steady = {.watts = 120, .wanted = during_cut}};
  powercut_Appliance tv = {.kind = powercut_Appliance_steady,
                           .steady = {.watts = 180, .wanted = during_cut}};
  powercut_Request request = {
    .start = start,
    .minutes_gone = (now - start) / 60,
    .slot_minutes = 30,
    .outages = during_cut,
    .battery = {.capacity_wh = 2560, .reserve_wh = 500, .charge_wh = 900,
                .max_charge_w = 600, .max_discharge_w = 2400},
    .essential = {.data = &fridge, .size = 1},
    .optional = {.data = &tv, .size = 1},
  };

  powercut_Heap heap = {0};
  powercut_Plan plan;
  if (powercut_try_plan(&heap, &request, &plan) != powercut_RETURNED) {
    fprintf(stderr, "No plan: %s\n", powercut_stopped());
    return 1;
  }

  for (size_t i = 0; i < plan.slots.size; i++) {
    bool is_on = plan.optional.data[0].slots.data[i].kind == powercut_Use_on;
    printf("%d minutes into the cut, the TV is %s, and the slot ends at %d Wh.\n",
           (int)(plan.slots.data[i].start - six_pm) / 60, is_on ? "on" : "off",
           (int)plan.slots.data[i].battery_wh);
  }

  powercut_free_heap(&heap);  // This frees the plan.
}
```

Build the library and run the example from this folder:

```sh
stet release powercut.stet --lib c -o dist/c
cc -O2 -iquote dist/c hosts/c/example.c dist/c/*.c dist/c/libpowercut.a -pthread -o dist/example
dist/example
```

The television goes off so that the fridge lasts:

```text
10 minutes into the cut, the TV is on, and the slot ends at 800 Wh.
30 minutes into the cut, the TV is on, and the slot ends at 650 Wh.
60 minutes into the cut, the TV is off, and the slot ends at 590 Wh.
90 minutes into the cut, the TV is off, and the slot ends at 530 Wh.
```

dist/c/powercut.h describes every field, and [NOTES.md](NOTES.md) has the finer rules. [hosts/c/demo.c](hosts/c/demo.c) builds in the same way, and prints [a whole day](hosts/c/demo.txt) with sun and every kind of appliance.

Call `powercut_try_plan` with a new heap each time, since plain `powercut_plan` aborts on a bad request. With no panels, leave `solar_wh` empty. The plan can be longer than the forecast, so read its length from `slots.size`. In each slot, switch on the appliances whose schedules say so, and let the battery take `charged_wh`. Look at the essentials' outcomes too, since a battery that's too small even for them serves them in rank order.

### Appliances

List each appliance in `essential` or `optional`, with the most important first.

- A **steady** load, such as a lamp, can be shed slot by slot.
- A **cycle**, such as a wash, runs whole somewhere in its window or not at all. It takes the start that drains the battery least, then the one with the least load in cuts, then the nearest to its preferred start, and then the earlier. But if it can run at the allowed start nearest its preferred one, it stays there where moving would leave the battery emptier. To hold it in place, narrow its window.
- A **quota**, such as a geyser, gets its `minutes` in slots that lie wholly inside its window, with breaks if need be. It takes slots with the grid first, then those with the most free sun, and then the earlier. With `off_battery`, it runs in a cut only where the sun that the higher ranks leave covers it.

### Allow for losses

**The library models no losses, so unscaled figures will drain a real battery below its reserve.** Give the battery's capacity, reserve, charge and headroom as the energy that reaches the sockets. With an inverter that's 90% efficient, 2,560 Wh becomes 2,304. Scale `max_charge_w` too, so a charger that stores 600 W counts as 540. The plan's charges come back on that scale. List the inverter's own draw as an essential load.

### Plan again

Plan again whenever the measurements drift or the timetable changes.

- **Keep `start` on the clock's latest boundary,** and set `minutes_gone` as the example does. Moving `start` off the boundaries shifts every slot, which can drop a dinner. The first slot begins now and ends where it would have. Give the charge as it is now, and that slot's forecast for the whole of it.
- **Set a running cycle's `minutes_done`** to at least 1, and leave the rest of it as it was. Keep that below its length until the machine has really finished, or it's planned as off. What's left carries on from now, even past its window, and outranks all in its list that isn't under way. If the battery can't carry all of it, it's dropped and never moved. An optional one still gives way to the essentials, so list it as essential to finish it at their cost.
- **Start a cycle on its boundary.** One that's still off a minute later waits for the next, or is dropped if its window has no slot to spare.
- **Pass a quota only the minutes that are still owed,** or 0 if it has had more than its due.

Each plan is made afresh, so rounding, a cycle's new start or one that has got under way can cost an appliance what the last plan gave it.

### Limits

- **There's no margin,** so one missing watt-hour can drop a cycle. An extra steady load, listed last among the essentials, gives them one.
- **A cloud can put a load that counts on the sun over the power limit,** since in a cut the forecast adds to what the battery can give. Start-up surges aren't modeled either.
- **Clamp meter readings to the allowed ranges.** A charge just over the capacity, or a forecast just under 0, gets a status and no plan. So does an outage or a quota's window that ends more than 366 days after `start`.
- **Choose slots of 15 or 30 minutes.** Each slot's load rounds up to a whole watt-hour, so in one-minute slots a 15 W router is planned as 60 W.
- **Whole slots are planned.** One that an outage touches has no grid, and a cycle counts for all of a slot at its highest power there. So a cycle can be dropped that would really have finished.
- **Another arrangement may fit more.** Each appliance in turn takes the best of what's left, without regard to the lower ranks. A quota with `off_battery` can take sun that would have charged the battery, or leave a lower rank to run on it.
- **Long plans are slow.** With 30 appliances, a year of one-minute slots takes some 3 to 15 seconds and up to about 360 MB. Huge quotas with thousands of different amounts of sun can take half a minute for a month.

## What's proved

The claims in [powercut.stet](powercut.stet) hold for every plan that's returned.

- Every slot's energy balances in whole watt-hours, with none from the grid in a cut, and only the time from now on counts.
- The battery is never drained below its reserve or filled past its capacity, and it keeps to its power limits, averaged over a slot. The grid fills the headroom only as far as the reserve, the essentials and the loads that are on need.
- Optional loads never take the energy that's kept for the essentials, and never change what an essential does. A dropped essential cycle or quota costs the others nothing.
- A cycle runs whole inside its window, or is never on. One that's under way carries on to its end, or is dropped at once.
- Nothing is shed or dropped that could have run beside the higher ranks and the energy kept for the essentials, unless `off_battery` rules it out. Cycles and quotas get the times described above, and every outcome and reason is true.
- The plan covers the forecast, every outage and every quota's allowed slots. Its end is never why a cycle is moved or dropped.

The proofs are about one request's plan, and not a real battery, a wrong forecast or planning again. Where they compare two plans or speak of a plan's end, they look 366 days ahead, and only at slots that both plans have.

## What's only tested

`stet test --scripts` runs the tests. They compare every field with a [slow model](tests/model.tests) on tens of thousands of households. Only tests check these things:

- Every valid request gets a plan. Ranges are checked on every call, and an overflow would come back as a status.
- The sun is used before the grid, and `battery_action` and the reasons' wording are right.
- The plan is no longer than it should be, and adding dark slots to the forecast changes nothing in the earlier ones.
- Planning again keeps a plan that suits everyone. That's tried only on households that need no rounding, and whose cycles have one start each.
- The C interface works, from several threads at once and for a year of one-minute slots.
