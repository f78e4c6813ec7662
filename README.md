# Power Cut Battery Plan

A library for C that fits a household's appliances around announced power cuts. Give it the outages, the solar forecast, the battery and the ranked appliances. It returns a timetable with the expected charge, and says what runs, what moves, what's dropped and why. It keeps no state, and measuring and switching are up to you.

This is part of what [hosts/c/demo.c](hosts/c/demo.c) prints:

    From        Load   Sun  Grid  Battery afterward (Wh)
    15:00        410   160   550  2560 ################ topping up
    18:30 CUT    880     0     0  1270 #######          discharging

    Dinner           18:30-19:30
    Laundry          15:30-17:00 (moved: the energy is kept for essential loads)
    Television       17:00-19:00 21:00-22:00 (shortened: the energy is kept for essential loads)
    Geyser           (dropped: it needs more power than the battery can give)
    Pool pump        14:30-17:00 21:00-22:00

## Build it, and run the demo

    stet release powercut.stet --lib c -o dist/c
    cc -O2 -iquote dist/c hosts/c/demo.c dist/c/*.c dist/c/libpowercut.a -pthread -o dist/demo
    dist/demo

## Call it

dist/c/powercut.h describes every field. Times are seconds since 1970, power is in W and energy in Wh.

```c
#include <stdio.h>
#include <time.h>
#include "powercut.h"

int main(void) {
  int64_t now = time(NULL);
  int64_t start = now - now % (30 * 60);  // The clock's latest half hour.
  int64_t solar_wh[] = {40, 10, 0, 0};    // One for each whole slot, from `start`.
  powercut_Period cut = {.start = start, .end = start + 2 * 3600};
  powercut_Appliance fridge = {
    .kind = powercut_Appliance_steady,
    .steady = {.watts = 120, .wanted = {.data = &cut, .size = 1}},
  };
  powercut_Request request = {
    .start = start,
    .minutes_gone = (now - start) / 60,
    .slot_minutes = 30,
    .solar_wh = {.data = solar_wh, .size = 4},
    .outages = {.data = &cut, .size = 1},
    .battery = {.capacity_wh = 2560, .reserve_wh = 500, .charge_wh = 900,
                .max_charge_w = 600, .max_discharge_w = 2400},
    .essential = {.data = &fridge, .size = 1},
  };

  powercut_Heap heap = {0};
  powercut_Plan plan;
  if (powercut_try_plan(&heap, &request, &plan) != powercut_RETURNED) {
    fprintf(stderr, "No plan: %s\n", powercut_stopped());
    return 1;
  }

  // That's 710 Wh if no minutes have gone, and more as less of the cut is left.
  printf("%lld Wh left\n", (long long)plan.slots.data[3].battery_wh);
  powercut_free_heap(&heap);
}
```

- **Use `powercut_try_plan`, with a new heap each time.** It returns a status for a bad request, such as a charge above the capacity, where plain `powercut_plan` aborts.
- **Keep `start` on the clock's boundaries,** such as the half hours, and set `minutes_gone` to the minutes since then. It has to be less than a slot. The first slot begins now and ends where it would have. Give the charge as it is now, and that slot's forecast for the whole of it. Moving `start` off the boundaries still shifts every slot, which can drop a dinner or stop the charging before a cut.
- **Appliances** go in `essential` or `optional`, most important first. A *steady* load, such as a lamp, can be shed slot by slot. A *cycle*, such as a wash or a meal, runs whole somewhere in its window, or not at all. A *quota*, such as a geyser or a pool pump, gets its `minutes` in any slots that lie wholly inside its window, with breaks if need be. Only what remains of the first slot counts.
- **A quota takes slots with the grid first,** and then those in a cut, each by the most sun that's free. Set `off_battery`, and it runs in a cut only where the sun that the higher ranks leave covers it. That may be sun that would have charged the battery. Its window has to end within 366 days of `start`, or the request is refused.
- **Choose slots of 15 or 30 minutes.** Each slot's load rounds up to a whole watt-hour, so in one-minute slots a 15 W router is planned as 60 W.
- **Start a cycle on its boundary.** Cycles start only a whole number of slots after `start`, and never on a boundary that has passed. One that's still off a minute later waits for the next, or is dropped if its window has no slot to spare.
- **The plan can be longer than the forecast,** since it goes on for the outages, the cycles and the quotas' windows. Read its length from `slots.size`. With no panels, leave `solar_wh` empty.
- **In each slot,** switch on the appliances whose schedule says `powercut_Use_on`, and let the battery take `charged_wh`.
- **Look at the essentials' outcomes.** If the battery is too small even for them, some are shortened or dropped.
- **Plan again** whenever the measurements drift or the timetable changes, with `start` on the latest boundary and the forecast from there.
- **When you plan again, set a running cycle's `minutes_done`,** and leave its stages, window and place in the list as they were. What's left carries on from now, even past its window, ahead of all in its list that isn't under way. If the battery can't carry all of it, it's `dropped`, and never moved. Pass at least 1 as soon as it has started, since 0 means that it hasn't.
- **An optional cycle gives way to the essentials, even once it's under way.** If they need its energy, it's dropped partway. To finish it at their cost, list it as essential.
- **When you plan again, pass a quota the minutes that are still owed.** The library doesn't know how long it has run, so the full minutes would be planned over again. Pass 0 if it has had more than its due, as it can since it's on until a slot ends.

Mind these limits:
- **There's no margin,** so one missing watt-hour can drop a cycle. An extra steady load, listed last among the essentials, gives them one.
- **A cloud can put a load that counts on the sun over the power limit,** since in a cut the forecast adds to what the battery can give.
- **Clamp meter readings to the allowed ranges.** A charge just over the capacity, or a forecast just under 0, gets a status and no plan.
- **Keep `minutes_done` below a cycle's length until the machine has really finished.** With nothing left, a cycle is planned as off.

Each appliance in turn takes the best of what's left, and is never moved again for a lower rank. So another arrangement could sometimes fit more. Losses and start-up surges aren't modeled. [NOTES.md](NOTES.md) has the smaller rules.

## What's proved

These hold for every plan that's returned, however much of its first slot has gone. The claims are in [powercut.stet](powercut.stet).

The *higher ranks* are the appliances that count as more important. Essentials come before optional ones, and in each list the cycles under way come first. A load *fits* if some way of charging could carry it beside the higher ranks, as they're planned. An optional load also has to leave `kept_wh`.

**The time**
- The first slot begins now, and every slot ends a whole number of slots after `start`. The first's loads and the battery's limits count just its remaining minutes, and it has their share of its forecast, rounded down.
- An outage or a wanted period that's over by now touches no slot.

**The energy**
- In every slot, the sun, the grid and the battery supply exactly the whole watt-hours of the charging and of the appliances that are on. None comes from the grid during a cut, and no more from the sun than was forecast.
- The charge changes by just what goes in or out. It's never discharged below the reserve or charged past the capacity, and neither goes faster than its limit, averaged over a slot.
- Within those limits, the battery takes all the sun that the loads leave. The grid charges it as fast as it can, up to the capacity less the headroom, and at least to the reserve. It goes higher only as far as `kept_wh` and the loads that are on need, so never for a dropped cycle or quota.

**The essentials**
- The battery never ends a slot below `kept_wh`. That's the least charge from which the essentials get all that's planned for them, and the remainders in the next rule.
- Where an essential steady load is shed for lack of energy, the battery ends the slot as full as the essentials alone could leave it. Optional loads don't take even the remainder that was too small to run it.
- Whatever optional appliances you list, the essential ones do the same in each slot. In plans of the same length, they get the same whole schedules and outcomes.
- A dropped essential cycle or quota costs nothing. In each slot, the charge, `kept_wh` and every other appliance are just what they'd be if it weren't listed.

**Steady loads**
- A steady load is on or shed in just the slots where it's wanted, and is on at its full power. It's shed only in a slot where it doesn't fit, after running in its earlier ones.

**Cycles that haven't started**
- A cycle runs for its full length from a boundary that hasn't passed, without a gap and inside its window, or is dropped and never on. Each slot has the highest power of the stages in it, so no minute is planned short.
- It's dropped only if it fits from no start in its window.
- Of the starts that fit, it has the one that drains the battery least, then the one with the least load in cuts, then the fewest slots from its preferred start, and then the earlier. But it stays at the allowed start nearest its preferred one if it fits there, and moving would leave the battery emptier.
- It's moved for `spares_battery` only if it would have fitted at its preferred start. Once both times are over, the battery can hold at least as much as if it had stayed.

**Cycles under way**
- One is `as_wanted` and on from now until what's left is over, without a gap and with no minute planned short. Or else it's dropped, shed in those slots and never on. It's never moved. With nothing left, it's `as_wanted` and off.
- It's dropped only if what's left doesn't fit from now to the end of its last slot.

**Quotas**
- A quota is on only in its *allowed* slots, which lie wholly inside its window from now on. It's on at its full power, and counts no minute that has gone. It takes no more slots once it has its minutes, so it never gets a whole slot more than it asked for.
- It has the first slots that fit, trying those with the grid first, then the most free sun, and then the earlier. The first slot has the place that its free sun would give it if it were whole. So it never runs in a cut while an allowed slot with the grid goes unused.
- It goes short only if no other allowed slot fits beside those it has, apart from any that `off_battery` rules out. It then sheds the first that were refused, until they'd make up the missing minutes, for the reasons in [NOTES.md](NOTES.md).
- With `off_battery`, it adds nothing to what the higher ranks take from the battery in a slot.

**Outcomes and the plan's length**
- Every outcome is true. `as_wanted` means that no slot of a steady load was shed, that a quota has all its minutes, or that a cycle that hasn't started runs from the slot boundary nearest its preferred start.
- The reason for a steady load or a cycle that couldn't run is the first obstacle in its way.
- The plan covers the whole forecast, every outage, every slot that a quota is allowed and all that's left of a cycle under way. Its end is never why a cycle is moved, dropped or run on the battery.

### Where the proofs stop
- **They're about whole slots.** A slot that an outage touches has no grid, and a load is counted for all that remains of a slot at its highest power there. So a cycle can be dropped that would really have finished, even one that would be over before the cut begins.
- **They don't carry over when you plan again.** Each plan is made afresh. Even with `start` on a boundary, rounding can cost the new one a watt-hour, a cycle may choose another start, and one that has got under way outranks the rest of its list. Any of those can cost an appliance what the last plan gave it.
- **An appliance's effect on the battery is judged without the lower ranks.** A quota with `off_battery` can take the sun from a lower rank, which then runs on the battery. And a lower rank may use up what a cycle spared by moving.
- **Another arrangement may fit more,** even of one quota's slots, since the higher ranks are never moved.
- **They cover only the plan's slots.** So a steady load that's only wanted later is `as_wanted`. The two rules that compare plans, with and without some appliances, are about the slots that both have.
- **They look 366 days past `start`,** rounded up to a slot, when they compare plans slot by slot or speak of the plan's end. Past that, a longer plan can give a cycle a start that's nearer to its preferred one.
- They aren't about a real battery or a wrong forecast, and it isn't proved that every valid request gets a plan.

## What's only tested

[tests/model.tests](tests/model.tests) has a slow model that works out the whole plan by itself, with times to the second. Every field has to match on ten thousand fixed households, and on random ones, each as it is, with quotas, with cycles under way too, and then partway through a slot. That and examples are all that check:
- That the sun is used before the grid, and `battery_action`.
- That the plan is no longer than it should be, for a cycle under way or for anything else.

[tests/planning_again.tests](tests/planning_again.tests) follows thousands of plans that suit every appliance for part of a slot, and tests that planning again changes no schedule. Their times are on the boundaries, their energies need no rounding and their cycles have one start each.

Generated requests test that a valid one gets a plan, that adding dark slots to the forecast changes nothing in the earlier ones, and that a dropped essential cycle or quota changes no other field of a slot, such as `battery_action`. [hosts/c/tests.c](hosts/c/tests.c) tests the C interface, up to 30 appliances over a year of one-minute slots, which takes about 3 seconds and 340 MB. Every start of a cycle is tried, so a day-long one that may start at any minute of that year takes about 5 seconds by itself. Thirty cycles under way, each with a year left, take about 0.4 seconds and 340 MB. A year of two-minute slots, from partway through the first, takes about 0.6 seconds and 200 MB. The demo's output tests some of the reasons' wording.

The C tests also plan 30 household quotas over a week of one-minute slots, which takes about 0.1 seconds. Measured by hand, a year of them takes about 9 seconds and 340 MB. A quota's time goes up with its window's slots times the number of different amounts of free sun in them, which is at most 61 for 3,600 W by the minute. With 30 quotas of ten megawatts and thousands of amounts, a week takes about 3 seconds, and a month about 35.

## What's checked at run time

A request's ranges are checked on every call. Overflow and indexes are checked where they aren't proved, and a failure there would also come back as a status.
