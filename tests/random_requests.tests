// Draws a household from a seed. There are four kinds, and each adds to the one before it.

import random
import /powercut { Request }
import /src/battery { Battery }
import /src/cycle { Cycle, Stage }
import /src/quota { Quota }
import /src/ranking { Appliance }
import /src/steady { Steady }
import /src/timeline { Period, Time }

// A length of time in seconds, of up to about `slots` slots. It's often on an edge where rounding
// decides, which is a whole minute or a half or a whole slot, or else a second away from one.
fn random_seconds(edit rng: random.Rng, slot_minutes: Int, slots: Int) -> Int {
  step = [1, 60, slot_minutes * 30, slot_minutes * 60][rng.below(4)]
  max(rng.below(slots * slot_minutes * 60 / step) * step + [0, 0, -1, 1][rng.below(4)], 0)
}

// It may be empty, be over before the plan begins, or end after the forecast.
fn random_period(edit rng: random.Rng, origin: Time, slot_minutes: Int) -> Period {
  start = origin + random_seconds(edit rng, slot_minutes, 10)
  Period { start, end: start + random_seconds(edit rng, slot_minutes, 9) }
}

fn random_appliance(edit rng: random.Rng, origin: Time, slot_minutes: Int) -> Appliance {
  if rng.below(2) == 0 {
    wanted = List.filled_by(rng.below(3), _ => random_period(edit rng, origin, slot_minutes))
    return :steady(Steady { watts: rng.below(40), wanted })
  }

  stages = List.filled_by(1 + rng.below(3), _ => Stage {
    watts: rng.below(60),
    minutes: 1 + rng.below(slot_minutes + 5),
  })

  window = random_period(edit rng, origin, slot_minutes)
  preferred_start = window.start - slot_minutes * 60 + random_seconds(edit rng, slot_minutes, 5)
  :cycle(Cycle { stages, window, preferred_start })
}

// The amounts are small, so that a single watt-hour often decides.
pub fn random_request(seed: u64) -> Request {
  var rng = random.new(seed)
  slot_minutes = [1, 7, 7, 15, 15, 20, 20, 60][rng.below(8)]
  origin = 1_800_000_000 + rng.below(3600)
  capacity_wh = rng.below(60)
  Request {
    start: origin + rng.below(4) * slot_minutes * 60,
    slot_minutes,
    solar_wh: List.filled_by(rng.below(16), _ => rng.below(2) * rng.below(20)),
    outages: List.filled_by(rng.below(5), _ => random_period(edit rng, origin, slot_minutes)),
    battery: Battery {
      capacity_wh,
      reserve_wh: rng.below(capacity_wh / 3 + 1),
      charge_wh: rng.below(capacity_wh + 1),
      max_charge_w: rng.below(40),
      max_discharge_w: rng.below(120),
      solar_headroom_wh: rng.below(2) * rng.below(70),
    },
    essential: List.filled_by(rng.below(4), _ => random_appliance(edit rng, origin, slot_minutes)),
    optional: List.filled_by(rng.below(5), _ => random_appliance(edit rng, origin, slot_minutes)),
  }
}

// The same household, with up to four quotas at any ranks.
pub fn random_request_with_quotas(seed: u64) -> Request {
  request = random_request(seed)
  var rng = random.new(~seed), essential = request.essential, optional = request.optional
  for _ in 0..1 + rng.below(4) {
    slot_minutes = request.slot_minutes
    start = request.start - 3 * slot_minutes * 60 + random_seconds(edit rng, slot_minutes, 9)
    quota = Quota {
      watts: rng.below(60),
      minutes: random_seconds(edit rng, slot_minutes, 8) / 60,
      window: Period { start, end: start + random_seconds(edit rng, slot_minutes, 14) },
      off_battery: rng.below(3) == 0,
    }

    edit appliances = if rng.below(2) == 0 { essential } else { optional }
    appliances.insert(rng.below(appliances.size + 1), :quota(quota))
  }

  Request { ..request, essential, optional }
}

// The same household and quotas, with about half of its cycles under way. Some have nothing left.
pub fn random_request_under_way(seed: u64) -> Request {
  request = random_request_with_quotas(seed)
  var rng = random.new(seed ^ 0x5555_5555)
  essential = request.essential.map(appliance => perhaps_started(edit rng, appliance))
  optional = request.optional.map(appliance => perhaps_started(edit rng, appliance))
  Request { ..request, essential, optional }
}

fn perhaps_started(edit rng: random.Rng, appliance: Appliance) -> Appliance {
  :cycle(cycle) = appliance else return appliance
  minutes = cycle.stages.sum(stage => Int(stage.minutes))
  minutes_done = rng.below(2) * (1 + rng.below(minutes + 1))
  :cycle(Cycle { ..cycle, minutes_done })
}

// The same again, partway through its first slot unless that's a single minute.
pub fn random_request_partway(seed: u64) -> Request {
  request = random_request_under_way(seed)
  var rng = random.new(seed ^ 0x3333_3333)
  Request {
    ..request,
    minutes_gone: min(1 + rng.below(request.slot_minutes), request.slot_minutes - 1),
  }
}

// The seed's household, of each kind.
pub fn random_requests(seed: u64) -> List<Request> {
  [
    random_request(seed),
    random_request_with_quotas(seed),
    random_request_under_way(seed),
    random_request_partway(seed),
  ]
}
