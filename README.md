# Power Cut Battery Plan

A library for C that fits a household's appliances around announced power cuts. Give it the outages, the solar forecast, the battery and the ranked appliances. It returns a timetable with the expected charge, and says what runs, what moves, what's dropped and why. It keeps no state, and measuring and switching are up to you.

This is part of what [hosts/c/demo.c](hosts/c/demo.c) prints:

    From        Load   Sun  Grid  Battery afterward (Wh)
    15:00         60   160   200  2560 ################ topping up
    18:30 CUT    880     0     0  1270 #######          discharging

    Dinner           18:30-19:30
    Laundry          15:30-17:00 (moved: the energy is kept for essential loads)
    Television       17:00-19:00 21:00-22:00 (shortened: the energy is kept for essential loads)
    Geyser           (dropped: it needs more power than the battery can give)

## Build it, and run the demo

    stet release powercut.stet --lib c -o dist/c
    cc -O2 -iquote dist/c hosts/c/demo.c dist/c/*.c dist/c/libpowercut.a -pthread -o dist/demo
    dist/demo

## Call it

dist/c/powercut.h describes every field. Times are seconds since 1970, power is in W and energy in Wh.

```c
#include <stdio.h>
#include <time.h>
#include "powercut.h"

int main(void) {
  int64_t now = time(NULL);
  int64_t solar_wh[] = {40, 10, 0, 0};  // One for each slot.
  powercut_Period cut = {.start = now, .end = now + 2 * 3600};
  powercut_Appliance fridge = {
    .kind = powercut_Appliance_steady,
    .steady = {.watts = 120, .wanted = {.data = &cut, .size = 1}},
  };
  powercut_Request request = {
    .start = now,
    .slot_minutes = 30,
    .solar_wh = {.data = solar_wh, .size = 4},
    .outages = {.data = &cut, .size = 1},
    .battery = {.capacity_wh = 2560, .reserve_wh = 500, .charge_wh = 900,
                .max_charge_w = 600, .max_discharge_w = 2400},
    .essential = {.data = &fridge, .size = 1},
  };

  powercut_Heap heap = {0};
  powercut_Plan plan;
  if (powercut_try_plan(&heap, &request, &plan) != powercut_RETURNED) {
    fprintf(stderr, "No plan: %s\n", powercut_stopped());
    return 1;
  }

  printf("%lld Wh left\n", (long long)plan.slots.data[3].battery_wh);  // 710 Wh left
  powercut_free_heap(&heap);
}
```

- **Use `powercut_try_plan`, with a new heap each time.** It returns a status for a bad request, such as a charge above the capacity, where plain `powercut_plan` aborts.
- **Appliances** go in `essential` or `optional`, most important first. A *steady* load, such as a lamp, can be shed slot by slot. A *cycle*, such as a wash or a meal, runs whole somewhere in its window, or not at all.
- **In each slot,** switch on the appliances whose schedule says `powercut_Use_on`, and let the battery take `charged_wh`.
- **Look at the essentials' outcomes.** If the battery is too small even for them, some are shortened or dropped.
- **Plan again** whenever the measurements drift or the timetable changes. Pass what's left of a running cycle as an essential one, with a window from `start` that's just long enough, or the new plan may move it.

Each appliance in turn takes the best of what's left, and is never moved again for a lower rank. So another arrangement could sometimes fit more. Losses and start-up surges aren't modeled. [NOTES.md](NOTES.md) has the smaller rules.

## What's proved

For every plan that's returned:
- It covers the whole forecast and every outage.
- In every slot, the sun, the grid and the battery supply exactly the whole watt-hours of the charging and of the appliances that are on. None comes from the grid during a cut, and no more from the sun than was forecast.
- The charge changes by just what goes in or out. It's never discharged below the reserve or charged past the capacity, and neither goes faster than its limit over a slot.
- The essential appliances get the same schedules whatever optional ones you list. So an optional load never costs an essential one a slot.
- A cycle is either reported as dropped and never on, or is on for its full length, without a gap, starting and finishing inside its window. A steady load is on only in slots where it's wanted, at its full power.

## What's only tested

These are tested by examples, and against a slow model on random households:
- A load is shed only when it has to be, ranks are respected within each list, and the reason is the right one.
- Where an essential load goes short, optional ones don't take even the remainder that was too small to run it.
- A cycle gets the best start, and each of its slots the right power.

Examples alone test each appliance's overall outcome, and when the grid charges the battery. [hosts/c/tests.c](hosts/c/tests.c) tests the C interface, up to 30 appliances over a year of one-minute slots, which takes about 2 seconds and 340 MB.

A request's ranges are checked on every call. Overflow and indexes are checked at run time where they aren't proved, and a failure there would also come back as a status.
