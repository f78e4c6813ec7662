// Compares a random household's plan with the one that it gets after a change that should have no
// say. These don't use the model, so they'd notice a wrong rule that it shares with the planner.

import /powercut { Request, plan }
import /src/units { WattHours }
import ./random_requests { random_request, random_request_with_quotas, random_requests }

test "adding dark slots to the forecast only adds slots to the plan" (seed: u64) {
  request = each(random_requests(seed))
  short = plan(request)
  long = plan(Request { ..request, solar_wh: request.solar_wh + List.filled(40, WattHours(0)) })
  expect long.slots[..short.slots.size] == short.slots

  (appliances, longer) = (request.essential + request.optional, long.essential + long.optional)
  for rank, schedule in short.essential + short.optional {
    expect longer[rank].slots[..short.slots.size] == schedule.slots
    if appliances[rank] is not :steady(_) { expect longer[rank].outcome == schedule.outcome }
  }
}

test "optional loads change nothing for the essentials, even if they lengthen the plan" (
  seed: u64,
) {
  request = each(random_requests(seed))
  (result, alone) = (plan(request), plan(Request { ..request, optional: [] }))
  for rank, schedule in alone.essential {
    expect result.essential[rank].slots[..alone.slots.size] == schedule.slots
    expect result.essential[rank].slots[alone.slots.size..].all(use => use is not :shed(_))
  }
}

// Returns how many essential cycles and quotas were dropped.
fn expect_dropped_cost_nothing(request: Request) -> Int {
  listed = plan(request)
  var dropped = 0
  for rank, appliance in request.essential {
    if appliance is :steady(_) or listed.essential[rank].outcome is not :dropped(_) { continue }
    dropped += 1
    essential = request.essential[..rank] + request.essential[rank + 1..]
    unlisted = plan(Request { ..request, essential })
    shared = unlisted.slots.size
    expect listed.slots[..shared] == unlisted.slots

    others = listed.essential[..rank] + listed.essential[rank + 1..] + listed.optional
    for index, schedule in unlisted.essential + unlisted.optional {
      expect others[index].slots[..shared] == schedule.slots
    }
  }

  dropped
}

test "a dropped essential cycle or quota changes nothing for the battery or the rest" (seed: u64) {
  for request in random_requests(seed) { _ = expect_dropped_cost_nothing(request) }
}

test "thousands of dropped essential cycles and quotas change nothing, in fixed households" {
  var dropped = 0, with_quotas = 0
  for seed in 0..10_000 {
    dropped += expect_dropped_cost_nothing(random_request(u64(seed)))
    with_quotas += expect_dropped_cost_nothing(random_request_with_quotas(u64(seed)))
  }

  expect dropped >= 2000 and with_quotas >= dropped + 2000
}
