// Plans a cloudy day with three power cuts, and prints the timetable. A daemon would fill in the
// request from its meters, and set its relays where this prints.
#include <inttypes.h>
#include <stdio.h>

#include "powercut.h"

#define LIST(array) {.data = (array), .size = sizeof(array) / sizeof *(array)}

// 6 January 2027 begins in Johannesburg.
static const int64_t midnight = 1799186400;

static int64_t at(int hour, int minute) { return midnight + (hour * 60 + minute) * 60; }

static void print_time(int64_t time) {
  int minutes = (int)((time - midnight) / 60);
  printf("%02d:%02d", minutes / 60, minutes % 60);
}

static void print_slots(const powercut_Plan *plan, int64_t capacity_wh) {
  static const char *const actions[] = {
    [powercut_BatteryAction_idle] = "idle",
    [powercut_BatteryAction_discharging] = "discharging",
    [powercut_BatteryAction_charging_from_solar] = "charging from the sun",
    [powercut_BatteryAction_charging_for_cut] = "charging for a cut",
    [powercut_BatteryAction_topping_up] = "topping up",
  };

  puts("From        Load   Sun  Grid  Battery afterward (Wh)");
  for (size_t i = 0; i < plan->slots.size; i++) {
    const powercut_Slot *slot = &plan->slots.data[i];
    print_time(slot->start);
    printf(" %-4s %5" PRId64 " %5" PRId64 " %5" PRId64 " %5" PRId64 " %-16.*s %s\n",
           slot->is_cut ? "CUT" : "", slot->load_wh, slot->solar_used_wh, slot->grid_wh,
           slot->battery_wh, (int)(slot->battery_wh * 16 / capacity_wh), "################",
           actions[slot->battery_action]);
  }
}

static void print_reason(const char *what, powercut_Reason reason) {
  powercut_Str why = powercut_Reason_explain(reason);
  printf(" (%s: %.*s)", what, (int)why.size, why.data);
}

static void print_schedule(const char *name, powercut_Schedule schedule,
                           const powercut_Request *request) {
  printf("%-16s", name);
  bool was_on = false;
  for (size_t i = 0; i <= schedule.slots.size; i++) {
    bool is_on = i < schedule.slots.size && schedule.slots.data[i].kind == powercut_Use_on;
    if (is_on == was_on) continue;
    putchar(is_on ? ' ' : '-');
    int64_t minutes = i == 0 ? request->minutes_gone : (int64_t)i * request->slot_minutes;
    print_time(request->start + minutes * 60);
    was_on = is_on;
  }

  powercut_Outcome outcome = schedule.outcome;
  switch (outcome.kind) {
    case powercut_Outcome_as_wanted: break;
    case powercut_Outcome_moved: print_reason("moved", outcome.moved); break;
    case powercut_Outcome_shortened: print_reason("shortened", outcome.shortened); break;
    case powercut_Outcome_dropped: print_reason("dropped", outcome.dropped); break;
  }
  putchar('\n');
}

int main(void) {
  int64_t solar_wh[24] = {300, 300, 280, 260, 220, 200, 160, 120, 90, 60, 30, 10};
  powercut_Period outages[] = {
    {.start = at(12, 0), .end = at(14, 30)},
    {.start = at(17, 0), .end = at(21, 0)},
    {.start = at(22, 0), .end = at(24, 0)},
  };

  powercut_Period all_day[] = {{.start = at(0, 0), .end = at(24, 0)}};
  powercut_Period homework[] = {{.start = at(18, 0), .end = at(21, 0)}};
  powercut_Period evening[] = {{.start = at(17, 0), .end = at(22, 0)}};
  powercut_Period bath[] = {{.start = at(19, 0), .end = at(20, 0)}};
  powercut_Stage dinner[] = {{.watts = 1400, .minutes = 30}, {.watts = 600, .minutes = 30}};
  powercut_Stage wash[] = {{.watts = 1800, .minutes = 25}, {.watts = 300, .minutes = 60}};

  const char *essential_names[] = {"Fridge", "Homework lights", "Dinner"};
  powercut_Appliance essential[] = {
    {.kind = powercut_Appliance_steady, .steady = {.watts = 120, .wanted = LIST(all_day)}},
    {.kind = powercut_Appliance_steady, .steady = {.watts = 90, .wanted = LIST(homework)}},
    {.kind = powercut_Appliance_cycle,
     .cycle = {.stages = LIST(dinner), .window = {.start = at(18, 0), .end = at(19, 30)},
               .preferred_start = at(18, 30)}},
  };

  const char *optional_names[] = {"Laundry", "Television", "Geyser", "Pool pump"};
  powercut_Appliance optional[] = {
    {.kind = powercut_Appliance_cycle,
     .cycle = {.stages = LIST(wash), .window = {.start = at(12, 0), .end = at(21, 0)},
               .preferred_start = at(17, 0)}},
    {.kind = powercut_Appliance_steady, .steady = {.watts = 150, .wanted = LIST(evening)}},
    {.kind = powercut_Appliance_steady, .steady = {.watts = 3000, .wanted = LIST(bath)}},
    // When it plans again, a daemon passes only the minutes that are still owed.
    {.kind = powercut_Appliance_quota,
     .quota = {.watts = 700, .minutes = 210, .window = {.start = at(12, 0), .end = at(22, 0)},
               .off_battery = true}},
  };

  powercut_Request request = {
    .start = at(12, 0),
    .minutes_gone = 0,  // To plan again at 12:10, a daemon makes this 10 and keeps the start.
    .slot_minutes = 30,
    .solar_wh = LIST(solar_wh),
    .outages = LIST(outages),
    .battery = {.capacity_wh = 2560, .reserve_wh = 500, .charge_wh = 900,
                .max_charge_w = 600, .max_discharge_w = 2400},
    .essential = LIST(essential),
    .optional = LIST(optional),
  };

  powercut_Heap heap = {0};
  powercut_Plan plan;
  if (powercut_try_plan(&heap, &request, &plan) != powercut_RETURNED) {
    fprintf(stderr, "No plan: %s\n", powercut_stopped());
    return 1;
  }

  print_slots(&plan, request.battery.capacity_wh);
  putchar('\n');
  for (size_t i = 0; i < plan.essential.size; i++) {
    print_schedule(essential_names[i], plan.essential.data[i], &request);
  }
  for (size_t i = 0; i < plan.optional.size; i++) {
    print_schedule(optional_names[i], plan.optional.data[i], &request);
  }

  powercut_free_heap(&heap);  // This frees the plan.
}
