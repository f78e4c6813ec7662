// Compares the planner with the slow model, on random households.

import /powercut { Request, plan }
import /src/charging { BatteryAction }
import /src/ranking { Appliance }
import /src/reason { Reason }
import /src/schedule { Outcome, Use }
import ./model { model_plan }
import ./random_requests {
  random_request, random_request_partway, random_request_under_way, random_request_with_quotas,
  random_requests,
}

// The parts are compared one by one, so that a failure shows where the plans first differ.
fn expect_same_as_model(request: Request) {
  (result, expected) = (plan(request), model_plan(request))
  expect result.slots.size == expected.slots.size
  expect result.essential == expected.essential
  expect result.optional == expected.optional
  for at, slot in result.slots { expect slot == expected.slots[at] }
}

test "a random household's plan is the model's, in every field" (seed: u64) {
  for request in random_requests(seed) { expect_same_as_model(request) }
}

test "ten thousand fixed households agree with the model, and meet every outcome and action" {
  var outcomes = Set<Outcome>(), actions = Set<BatteryAction>()
  for seed in 0..10_000 {
    request = random_request(u64(seed))
    expect_same_as_model(request)
    result = plan(request)
    outcomes.extend(result.optional.map(schedule => schedule.outcome))
    actions.extend(result.slots.map(slot => slot.battery_action))
  }

  expect actions.size == BatteryAction.all.size
  expect outcomes.has(:as_wanted)
  for reason in Reason.all {
    expect outcomes.has(:moved(reason))
    expect outcomes.has(:dropped(reason)) == (reason != :spares_battery)
    expect outcomes.has(:shortened(reason)) == (reason is not :spares_battery | :outside_window)
  }
}

test "ten thousand households with quotas agree with the model, and go short for every reason" {
  var outcomes = Set<Outcome>()
  for seed in 0..10_000 {
    request = random_request_with_quotas(u64(seed))
    expect_same_as_model(request)
    for rank, schedule in plan(request).optional {
      if request.optional[rank] is :quota(_) { outcomes.add(schedule.outcome) }
    }
  }

  expect outcomes.has(:as_wanted)
  for reason in Reason.all {
    expect not outcomes.has(:moved(reason))
    expect outcomes.has(:shortened(reason)) and outcomes.has(:dropped(reason))
  }
}

test "ten thousand households with cycles under way agree with the model, and meet each obstacle" {
  var outcomes = Set<Outcome>()
  for seed in 0..10_000 {
    request = random_request_under_way(u64(seed))
    expect_same_as_model(request)
    for rank, schedule in plan(request).optional {
      if request.optional[rank] is :cycle(cycle) and cycle.minutes_done > 0 {
        outcomes.add(schedule.outcome)
      }
    }
  }

  expect outcomes == Set.of([
    Outcome.as_wanted,
    :dropped(:over_power_limit),
    :dropped(:battery_too_low),
    :dropped(:kept_for_essentials),
    :dropped(:kept_for_higher_rank),
  ])
}

test "ten thousand plans made partway agree with the model, and have each kind on, off and shed" {
  var seen = Set<(Text, Text)>()
  for seed in 0..10_000 {
    request = random_request_partway(u64(seed))
    expect_same_as_model(request)
    if request.minutes_gone == 0 { continue }
    for rank, schedule in plan(request).optional {
      use = schedule.slots.first() else continue
      seen.add((kind_of(request.optional[rank]), name_of(use)))
    }
  }

  expect seen.size == 3 * 3
}

table kind_of(appliance: Appliance) -> Text {
  :steady(_) => "steady"
  :cycle(_)  => "cycle"
  :quota(_)  => "quota"
}

table name_of(use: Use) -> Text {
  :on(_)   => "on"
  :off     => "off"
  :shed(_) => "shed"
}
