// A daemon follows a plan for some minutes, and then asks for another. These households' times are
// on the slots' boundaries and their energies are whole by the minute, so that nothing drifts.

import random
import /powercut { Plan, Request, plan }
import /src/battery { Battery }
import /src/cycle { Cycle, Stage }
import /src/quota { Quota }
import /src/ranking { Appliance }
import /src/schedule { Use }
import /src/steady { Steady }
import /src/timeline { MinutesGone, Period }
import ./household { Household }

fn random_period(edit rng: random.Rng, slot_minutes: Int) -> Period {
  start = rng.below(2) * rng.below(6) * slot_minutes * 60
  Period { start, end: start + (1 + rng.below(4)) * slot_minutes * 60 }
}

// Its window holds just one start, since a cycle that has a choice makes it afresh in each plan.
fn random_cycle(edit rng: random.Rng, slot_minutes: Int) -> Cycle {
  stages = List.filled_by(1 + rng.below(3), _ => Stage {
    watts: 60 * rng.below(20),
    minutes: slot_minutes,
  })

  start = random_period(edit rng, slot_minutes).start
  window = Period { start, end: start + stages.size * slot_minutes * 60 }
  Cycle { stages, window, preferred_start: start }
}

// The cycle is listed first, so that getting under way doesn't change its rank.
fn random_appliances(edit rng: random.Rng, slot_minutes: Int) -> List<Appliance> {
  appliances: List<Appliance> = [
    :cycle(random_cycle(edit rng, slot_minutes)),
    :steady(Steady { watts: 60 * rng.below(10), wanted: [random_period(edit rng, slot_minutes)] }),
    :quota(Quota {
      watts: 60 * rng.below(20),
      minutes: (1 + rng.below(2)) * slot_minutes,
      window: random_period(edit rng, slot_minutes),
      off_battery: rng.below(4) == 0,
    }),
  ]

  appliances.filter(_ => rng.below(2) == 0)
}

fn random_household(edit rng: random.Rng) -> Request {
  slot_minutes = [15, 30, 60][rng.below(3)]
  Household {
    start: 0,
    slot_minutes,
    solar_wh: List.filled_by(1 + rng.below(6), _ => rng.below(2) * rng.below(20) * slot_minutes),
    outages: List.filled_by(rng.below(3), _ => random_period(edit rng, slot_minutes)),
    charge_wh: rng.below(2561),
    solar_headroom_wh: rng.below(2) * 2000,
    essential: random_appliances(edit rng, slot_minutes),
    optional: random_appliances(edit rng, slot_minutes),
  }.request()
}

fn Appliance.after(self, minutes: MinutesGone, use: Use) -> Appliance {
  if use is not :on(_) { return self }
  match self {
    :steady(_) => self
    :cycle(job) => :cycle(Cycle { ..job, minutes_done: minutes })
    :quota(load) => :quota(Quota { ..load, minutes: load.minutes - minutes })
  }
}

// What the daemon asks once it has followed the plan for these minutes.
fn Request.after(self, minutes_gone: MinutesGone, followed: Plan) -> Request {
  gain_wh = followed.slots[0].battery_wh - @battery.charge_wh
  charge_wh = @battery.charge_wh + (gain_wh * minutes_gone).ceil_div(@slot_minutes)
  Request {
    ..self,
    minutes_gone,
    battery: Battery { ..@battery, charge_wh },
    essential: List.filled_by(
      @essential.size,
      rank => @essential[rank].after(minutes_gone, followed.essential[rank].slots[0]),
    ),
    optional: List.filled_by(
      @optional.size,
      rank => @optional[rank].after(minutes_gone, followed.optional[rank].slots[0]),
    ),
  }
}

// Whether all get what they want, and no quota is waiting in a cut. The rest of a slot may fit
// where the whole of it didn't, so any other plan may rightly change.
fn Plan.suits(self, request: Request) -> Bool {
  appliances = request.essential + request.optional
  every rank, schedule in @essential + @optional {
    is_waiting = appliances[rank] is :quota(_) and schedule.slots[0] is :off and @slots[0].is_cut
    schedule.outcome is :as_wanted and not is_waiting
  }
}

test "if a plan suits everyone and nothing drifts, planning again changes nobody's schedule" {
  var suited = 0
  for seed in 0..10_000 {
    var rng = random.new(u64(seed))
    request = random_household(edit rng)
    first = plan(request)
    if not first.suits(request) { continue }
    suited += 1

    again = plan(request.after(1 + rng.below(request.slot_minutes - 1), first))
    expect again.essential == first.essential
    expect again.optional == first.optional
  }

  expect suited >= 3000
}
