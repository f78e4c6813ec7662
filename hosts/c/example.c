#include <stdio.h>

#include "powercut.h"

int main(void) {
  int64_t six_pm = 1799251200;        // 18:00 on 6 January 2027, in Johannesburg.
  int64_t now = six_pm + 10 * 60;     // A daemon would use time(NULL).
  int64_t start = now - now % 1800;   // The clock's latest half hour.

  powercut_Period cut = {.start = six_pm, .end = six_pm + 2 * 3600};
  powercut_PeriodList during_cut = {.data = &cut, .size = 1};
  powercut_Appliance fridge = {.kind = powercut_Appliance_steady,
                               .steady = {.watts = 120, .wanted = during_cut}};
  powercut_Appliance tv = {.kind = powercut_Appliance_steady,
                           .steady = {.watts = 180, .wanted = during_cut}};
  powercut_Request request = {
    .start = start,
    .minutes_gone = (now - start) / 60,
    .slot_minutes = 30,
    .outages = during_cut,
    .battery = {.capacity_wh = 2560, .reserve_wh = 500, .charge_wh = 900,
                .max_charge_w = 600, .max_discharge_w = 2400},
    .essential = {.data = &fridge, .size = 1},
    .optional = {.data = &tv, .size = 1},
  };

  powercut_Heap heap = {0};
  powercut_Plan plan;
  if (powercut_try_plan(&heap, &request, &plan) != powercut_RETURNED) {
    fprintf(stderr, "No plan: %s\n", powercut_stopped());
    return 1;
  }

  for (size_t i = 0; i < plan.slots.size; i++) {
    bool is_on = plan.optional.data[0].slots.data[i].kind == powercut_Use_on;
    printf("%d minutes into the cut, the TV is %s, and the slot ends at %d Wh.\n",
           (int)(plan.slots.data[i].start - six_pm) / 60, is_on ? "on" : "off",
           (int)plan.slots.data[i].battery_wh);
  }

  powercut_free_heap(&heap);  // This frees the plan.
}
