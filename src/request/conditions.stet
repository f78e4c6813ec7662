// What a request's slots are like before any load is placed: their times, cuts and sun.

part of powercut

import ../battery { Conditions }
import ../outlook { Demand }
import ../timeline { Timeline }

fn Request.timeline(self) -> Timeline {
  // The plan's claims call this too, so they wouldn't notice a slip in it.
  claim result.origin == @start and result.slot_minutes == @slot_minutes
  claim result.minutes_gone == @minutes_gone
  claim result.first_forecast_wh == (@solar_wh.get(0) else 0)

  Timeline {
    origin: @start,
    slot_minutes: @slot_minutes,
    minutes_gone: @minutes_gone,
    first_forecast_wh: @solar_wh.first() else 0,
  }
}

fn Request.conditions(self) -> List<Conditions> {
  timeline = @timeline()
  List.filled_by(@slot_count(), at => {
    minutes = timeline.minutes_in(at)
    solar_wh = (@solar_wh.get(at) else 0) * minutes / @slot_minutes
    Conditions { minutes, is_cut: timeline.touches(at, @outages), solar_wh }
  })
}

// A slot's share of its forecast.
spec fn Request.sun_in(self, slot: Int) -> Int {
  (@solar_wh.get(slot) else 0) * @timeline().length(slot) / @slot_minutes
}

// The spec twin of `conditions`: the request's battery, cuts and sun, over the plan's slots.
spec fn Plan.with_no_loads(self, request: Request) -> Outlook {
  slots = range_list(0, @slots.size).map(at => Demand {
    minutes: request.timeline().length(at),
    is_cut: request.timeline().overlaps(at, request.outages),
    solar_wh: request.sun_in(at),
    load_w: 0,
    kept_wh: 0,
  })

  Outlook { battery: request.battery, slots }
}
