// Calls the built library as a daemon would.
#include <pthread.h>
#include <stdio.h>
#include <stdlib.h>
#include <string.h>

#include "powercut.h"

#define LIST(array) {.data = (array), .size = sizeof(array) / sizeof *(array)}
#define EXPECT(condition) expect(condition, #condition, __LINE__)
#define PLAN(request) expect_plan(request, __LINE__)

enum { MINUTE = 60, HOUR = 60 * MINUTE, DAY = 24 * HOUR };

static void expect(bool holds, const char *condition, int line) {
  if (holds) return;
  fprintf(stderr, "tests.c:%d: failed: %s\n", line, condition);
  exit(1);
}

// It holds the thread's latest plan, which lasts until the thread asks for another.
static _Thread_local powercut_Heap heap;

static void free_plan(void) {
  powercut_free_heap(&heap);
  heap = (powercut_Heap){0};
}

static bool try_plan(powercut_Request request, powercut_Plan *plan) {
  free_plan();
  return powercut_try_plan(&heap, &request, plan) == powercut_RETURNED;
}

static powercut_Plan expect_plan(powercut_Request request, int line) {
  powercut_Plan plan;
  expect(try_plan(request, &plan), "the request gets a plan", line);
  return plan;
}

static bool is_refused(powercut_Request request, const char *message) {
  powercut_Plan plan;
  if (try_plan(request, &plan)) return false;
  if (strstr(powercut_stopped(), message)) return true;
  fprintf(stderr, "refused with: %s\n", powercut_stopped());
  return false;
}

// It's full, with 1,000 Wh above its reserve.
static const powercut_Battery small_battery = {
  .capacity_wh = 1200, .reserve_wh = 200, .charge_wh = 1200,
  .max_charge_w = 300, .max_discharge_w = 1000,
};

// A cut of three hours, with energy for the fridge throughout and for one hour of television.
static powercut_Request evening(void) {
  static int64_t no_sun[4];
  static powercut_Period cut[] = {{.start = 0, .end = 3 * HOUR}};
  static powercut_Appliance fridge[] = {
    {.kind = powercut_Appliance_steady, .steady = {.watts = 200, .wanted = LIST(cut)}},
  };
  static powercut_Appliance television[] = {
    {.kind = powercut_Appliance_steady, .steady = {.watts = 300, .wanted = LIST(cut)}},
  };

  return (powercut_Request){
    .slot_minutes = 60,
    .solar_wh = LIST(no_sun),
    .outages = LIST(cut),
    .battery = small_battery,
    .essential = LIST(fridge),
    .optional = LIST(television),
  };
}

static void test_plan_reaches_c(void) {
  powercut_Plan plan = PLAN(evening());

  const int64_t charges[] = {700, 500, 300, 600};
  EXPECT(plan.slots.size == 4);
  for (int at = 0; at < 4; at++) {
    powercut_Slot slot = plan.slots.data[at];
    EXPECT(slot.start == at * HOUR && slot.is_cut == (at < 3) && slot.battery_wh == charges[at]);
  }

  EXPECT(plan.essential.data[0].outcome.kind == powercut_Outcome_as_wanted);
  EXPECT(plan.optional.data[0].outcome.kind == powercut_Outcome_shortened);
  const powercut_Use *television = plan.optional.data[0].slots.data;
  EXPECT(television[0].kind == powercut_Use_on && television[0].on == 300);
  EXPECT(television[1].kind == powercut_Use_shed && television[3].kind == powercut_Use_off);
  EXPECT(television[1].shed == powercut_Reason_kept_for_essentials);
}

static void test_bad_requests_are_refused(void) {
  powercut_Request request = evening();
  request.slot_minutes = 0;
  EXPECT(is_refused(request, "valid Minutes"));

  request = evening();
  request.battery.charge_wh = 1201;
  EXPECT(is_refused(request, "charge_wh <= capacity_wh"));

  request = evening();
  request.battery.reserve_wh = 1201;
  EXPECT(is_refused(request, "reserve_wh <= capacity_wh"));

  request = evening();
  int64_t negative[] = {0, -1};
  request.solar_wh = (powercut_IntList)LIST(negative);
  EXPECT(is_refused(request, "valid WattHours"));

  request = evening();
  request.start = 1800000000000;  // This is in milliseconds.
  EXPECT(is_refused(request, "valid Time"));

  request = evening();
  powercut_Period backward[] = {{.start = HOUR, .end = 0}};
  request.outages = (powercut_PeriodList)LIST(backward);
  EXPECT(is_refused(request, "start <= end"));

  powercut_Period distant[] = {{.start = 366 * DAY, .end = 366 * DAY + 1}};
  request.outages = (powercut_PeriodList)LIST(distant);
  EXPECT(is_refused(request, "max_outage_lead_seconds"));
}

static void test_bad_quotas_are_refused(void) {
  for (int is_essential = 0; is_essential < 2; is_essential++) {
    powercut_Period year = {.start = 12 * HOUR, .end = 12 * HOUR + 366 * DAY};
    powercut_Appliance pump[] = {
      {.kind = powercut_Appliance_quota, .quota = {.watts = 700, .minutes = 60, .window = year}},
    };
    powercut_Request request = {.start = year.start, .slot_minutes = 60, .battery = small_battery};
    *(is_essential ? &request.essential : &request.optional) = (powercut_ApplianceList)LIST(pump);
    EXPECT(!is_refused(request, ""));

    pump[0].quota.minutes = -1;
    EXPECT(is_refused(request, "valid QuotaMinutes"));
    pump[0].quota.minutes = 1000000001;
    EXPECT(is_refused(request, "valid QuotaMinutes"));
    pump[0].quota.minutes = 1000000000;
    EXPECT(!is_refused(request, ""));

    pump[0].quota.window.end++;
    EXPECT(is_refused(request, "quotas_end_by"));
  }
}

static void test_minutes_done_reach_the_plan(void) {
  powercut_Period cut[] = {{.start = 18 * HOUR, .end = 20 * HOUR}};
  powercut_Stage stages[] = {
    {.watts = 2000, .minutes = 20}, {.watts = 200, .minutes = 50}, {.watts = 600, .minutes = 10},
  };
  powercut_Appliance wash[] = {
    {.kind = powercut_Appliance_cycle,
     .cycle = {.stages = LIST(stages), .window = {.start = 17 * HOUR, .end = 23 * HOUR},
               .preferred_start = 17 * HOUR + 30 * MINUTE, .minutes_done = 20}},
  };
  powercut_Request request = {
    .start = 18 * HOUR,
    .slot_minutes = 30,
    .outages = LIST(cut),
    .battery = {.capacity_wh = 2560, .reserve_wh = 500, .charge_wh = 2560,
                .max_charge_w = 600, .max_discharge_w = 2400},
    .optional = LIST(wash),
  };

  powercut_Plan plan = PLAN(request);
  EXPECT(plan.optional.data[0].outcome.kind == powercut_Outcome_as_wanted);
  EXPECT(plan.slots.size == 4 && plan.slots.data[0].load_w == 200 && plan.slots.data[1].load_w == 600);

  wash[0].cycle.minutes_done = -1;
  EXPECT(is_refused(request, "valid MinutesDone"));
  wash[0].cycle.minutes_done = 1000000001;
  EXPECT(is_refused(request, "valid MinutesDone"));
  wash[0].cycle.minutes_done = 1000000000;
  EXPECT(!is_refused(request, ""));
}

static void test_minutes_gone_reach_the_plan(void) {
  powercut_Request request = evening();
  request.slot_minutes = 30;
  request.minutes_gone = 29;

  powercut_Plan plan = PLAN(request);
  EXPECT(plan.slots.size == 6);
  EXPECT(plan.slots.data[0].start == 29 * MINUTE && plan.slots.data[0].load_wh == 9);
  EXPECT(plan.slots.data[1].start == 30 * MINUTE && plan.slots.data[1].load_wh == 250);

  // The 366 days count from the start, and not from now.
  powercut_Period distant[] = {{.start = 0, .end = 366 * DAY + 1}};
  request.outages = (powercut_PeriodList)LIST(distant);
  EXPECT(is_refused(request, "max_outage_lead_seconds"));
  distant[0].end--;
  EXPECT(!is_refused(request, ""));

  request.minutes_gone = -1;
  EXPECT(is_refused(request, "valid MinutesGone"));
  request.minutes_gone = 30;
  EXPECT(is_refused(request, "minutes_gone < slot_minutes"));
}

static void *plan_repeatedly(void *unused) {
  for (int i = 0; i < 1000; i++) test_plan_reaches_c();
  free_plan();
  return unused;
}

static void test_threads_plan_at_once(void) {
  pthread_t threads[4];
  for (int i = 0; i < 4; i++) EXPECT(pthread_create(&threads[i], NULL, plan_repeatedly, NULL) == 0);
  for (int i = 0; i < 4; i++) EXPECT(pthread_join(threads[i], NULL) == 0);
}

// The longest outage timetable that's allowed, with three cuts a day, in the shortest slots.
static void test_a_year_by_the_minute(void) {
  static powercut_Period outages[366 * 3];
  for (int i = 0; i < 366 * 3; i++) {
    outages[i] = (powercut_Period){.start = (i * 8 + 4) * HOUR, .end = (i * 8 + 8) * HOUR};
  }

  powercut_Period year[] = {{.start = 0, .end = powercut_max_outage_lead_seconds}};
  powercut_Stage wash[] = {{.watts = 2000, .minutes = 20}, {.watts = 300, .minutes = 70}};
  powercut_Appliance lamp = {.kind = powercut_Appliance_steady,
                             .steady = {.watts = 20, .wanted = LIST(year)}};
  powercut_Appliance essential[5], optional[25];
  for (int i = 0; i < 5; i++) essential[i] = lamp;
  for (int i = 0; i < 25; i++) {
    powercut_Cycle job = {.stages = LIST(wash), .window = year[0], .preferred_start = i * 14 * DAY};
    optional[i] = i % 3 ? lamp : (powercut_Appliance){.kind = powercut_Appliance_cycle, .cycle = job};
  }

  powercut_Request request = {
    .slot_minutes = 1,
    .outages = LIST(outages),
    .battery = small_battery,
    .essential = LIST(essential),
    .optional = LIST(optional),
  };

  powercut_Plan plan = PLAN(request);
  EXPECT(plan.slots.size == 366 * DAY / MINUTE);
  EXPECT(plan.essential.data[4].outcome.kind == powercut_Outcome_as_wanted);
  EXPECT(plan.optional.data[23].outcome.kind == powercut_Outcome_shortened);
  EXPECT(plan.optional.data[24].outcome.kind == powercut_Outcome_as_wanted);

  // A daemon that caps the memory gets a status, and carries on.
  powercut_Heap small = {.limit = 1 << 20};
  EXPECT(powercut_try_plan(&small, &request, &plan) == powercut_OUT_OF_MEMORY);
}

// Every start of a cycle is tried, so the time goes up with its length times its window's.
static void test_a_day_long_cycle_at_any_minute_of_a_year(void) {
  powercut_Period cut[] = {{.start = 0, .end = powercut_max_outage_lead_seconds}};
  powercut_Stage stages[] = {{.watts = 1, .minutes = 1383}, {.watts = 0, .minutes = 37}};
  powercut_Appliance job[] = {
    {.kind = powercut_Appliance_cycle, .cycle = {.stages = LIST(stages), .window = cut[0]}},
  };

  powercut_Request request = {
    .slot_minutes = 1,
    .outages = LIST(cut),
    .battery = small_battery,
    .optional = LIST(job),
  };
  request.battery.charge_wh = 0;

  powercut_Plan plan = PLAN(request);
  EXPECT(plan.optional.data[0].outcome.kind == powercut_Outcome_dropped);
  EXPECT(plan.optional.data[0].outcome.dropped == powercut_Reason_battery_too_low);
}

// Each is a day into its stages, and has 366 days left. The battery can carry just the first.
static void test_thirty_year_long_cycles_under_way(void) {
  enum { DAYS = 366, SLOTS = DAYS * DAY / MINUTE };
  static powercut_Stage stages[1 + DAYS];
  for (int i = 0; i <= DAYS; i++) stages[i] = (powercut_Stage){.watts = 60, .minutes = 1440};
  powercut_Appliance jobs[30];
  for (int i = 0; i < 30; i++) {
    powercut_Cycle job = {.stages = LIST(stages), .minutes_done = 1440};
    jobs[i] = (powercut_Appliance){.kind = powercut_Appliance_cycle, .cycle = job};
  }

  powercut_Period cut[] = {{.start = DAYS * DAY - 10 * HOUR, .end = DAYS * DAY}};
  powercut_Request request = {
    .slot_minutes = 1,
    .outages = LIST(cut),
    .battery = small_battery,
    .optional = LIST(jobs),
  };

  powercut_Plan plan = PLAN(request);
  EXPECT(plan.slots.size == SLOTS);
  for (int at = 0; at < SLOTS; at++) EXPECT(plan.slots.data[at].load_w == 60);
  EXPECT(plan.optional.data[0].outcome.kind == powercut_Outcome_as_wanted);
  EXPECT(plan.optional.data[29].outcome.kind == powercut_Outcome_dropped);
}

// Cuts take 20 hours of each day, and the sun changes by the minute, so that a quota tries its slots
// far out of the order of time. Each wants more than it can get, so it tries them all.
static void test_thirty_quotas_over_a_week_by_the_minute(void) {
  enum { DAYS = 7, SLOTS = DAYS * DAY / MINUTE };
  static int64_t solar_wh[SLOTS];
  for (int at = 0; at < SLOTS; at++) solar_wh[at] = at * 37 % 101;
  powercut_Period outages[DAYS];
  for (int i = 0; i < DAYS; i++) {
    outages[i] = (powercut_Period){.start = i * DAY, .end = i * DAY + 20 * HOUR};
  }

  powercut_Appliance quotas[30];
  for (int i = 0; i < 30; i++) {
    powercut_Quota quota = {.watts = 3600 - 100 * i, .minutes = SLOTS,
                            .window = {.end = DAYS * DAY}, .off_battery = i % 3 == 0};
    quotas[i] = (powercut_Appliance){.kind = powercut_Appliance_quota, .quota = quota};
  }

  powercut_Request request = {
    .slot_minutes = 1,
    .solar_wh = LIST(solar_wh),
    .outages = LIST(outages),
    .battery = small_battery,
    .essential = {.data = quotas, .size = 5},
    .optional = {.data = quotas + 5, .size = 25},
  };

  powercut_Plan plan = PLAN(request);
  EXPECT(plan.slots.size == SLOTS);

  // The first is off the battery, and uses 60 Wh in a slot.
  powercut_Schedule first = plan.essential.data[0], last = plan.optional.data[24];
  EXPECT(first.outcome.kind == powercut_Outcome_shortened);
  EXPECT(first.outcome.shortened == powercut_Reason_spares_battery);
  for (int at = 0; at < SLOTS; at++) {
    bool is_cut = plan.slots.data[at].is_cut;
    EXPECT((first.slots.data[at].kind == powercut_Use_on) == (!is_cut || solar_wh[at] >= 60));
    EXPECT(is_cut || last.slots.data[at].kind == powercut_Use_on);
  }
}

// The shortest slots that can be partly gone, for as long as is allowed. The battery can carry all
// thirty appliances through the cut, which is the year's last ten minutes.
static void test_a_year_from_partway_through_a_slot(void) {
  enum { DAYS = 366, MINUTES = DAYS * DAY / MINUTE };
  static powercut_Stage stages[DAYS];
  for (int i = 0; i < DAYS; i++) stages[i] = (powercut_Stage){.watts = 30, .minutes = 1440};
  powercut_Period year[] = {{.start = 0, .end = DAYS * DAY}};
  powercut_Appliance kinds[] = {
    {.kind = powercut_Appliance_steady, .steady = {.watts = 30, .wanted = LIST(year)}},
    {.kind = powercut_Appliance_cycle, .cycle = {.stages = LIST(stages), .minutes_done = 1}},
    {.kind = powercut_Appliance_quota,
     .quota = {.watts = 30, .minutes = MINUTES - 1, .window = year[0]}},
  };
  powercut_Appliance appliances[30];
  for (int i = 0; i < 30; i++) appliances[i] = kinds[i % 3];

  powercut_Period cut[] = {{.start = DAYS * DAY - 10 * MINUTE, .end = DAYS * DAY}};
  powercut_Request request = {
    .slot_minutes = 2,
    .minutes_gone = 1,
    .outages = LIST(cut),
    .battery = small_battery,
    .optional = LIST(appliances),
  };

  powercut_Plan plan = PLAN(request);
  EXPECT(plan.slots.size == MINUTES / 2);
  for (int at = 0; at < MINUTES / 2; at++) EXPECT(plan.slots.data[at].load_wh == (at ? 30 : 15));
  for (int i = 0; i < 30; i++) EXPECT(plan.optional.data[i].outcome.kind == powercut_Outcome_as_wanted);
}

int main(void) {
  test_bad_requests_are_refused();
  test_bad_quotas_are_refused();
  test_plan_reaches_c();
  test_minutes_done_reach_the_plan();
  test_minutes_gone_reach_the_plan();
  test_a_year_by_the_minute();
  test_a_day_long_cycle_at_any_minute_of_a_year();
  test_thirty_year_long_cycles_under_way();
  test_thirty_quotas_over_a_week_by_the_minute();
  test_a_year_from_partway_through_a_slot();
  test_threads_plan_at_once();
  free_plan();
  puts("The C tests passed.");
}
