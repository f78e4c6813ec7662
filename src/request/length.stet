// How many slots a request's plan has.

part of powercut

fn Request.slot_count(self) -> Size {
  claim result >= @solar_wh.size
  claim every outage in @outages { outage.end <= @start + result * @slot_minutes * 60 }
  claim every appliance in @essential + @optional {
    if appliance is :cycle(job) { @has_room_for(job, result) }
  }

  claim every appliance in @essential + @optional {
    if appliance is :quota(load) { load.ends_within(result, @timeline()) }
  }

  timeline = @timeline()
  after_cuts = timeline.slots_before(@outages.max_by(outage => outage.end)?.end else @start)
  var count: Size = max(@solar_wh.size, after_cuts)
  appliances = @essential + @optional
  for rank, appliance in appliances {
    // Room for a cycle isn't lost as the count grows.
    invariant every earlier in appliances[..rank] {
      if earlier is :cycle(job) { @has_room_from(job, count) }
    }

    match appliance {
      :steady(_) => {}
      :cycle(job) => count = max(count, @slots_needed(job, after_cuts))
      :quota(load) => count = max(count, load.slot_range(timeline).1)
    }
  }

  count
}

// Returns how long the plan has to be to hold every start of the cycle that's worth trying. Once
// the cuts are over, a start is only worse for being further past the preferred one.
fn Request.slots_needed(self, job: Cycle, after_cuts: Size) -> Int {
  proved require every outage in @outages { outage.end <= @start + after_cuts * @slot_minutes * 60 }

  claim @has_room_from(job, result)

  timing = job.timing(@timeline())
  furthest = max_outage_lead_seconds.ceil_div(@slot_minutes * 60)
  (earliest, latest) = timing.starts_within(furthest + timing.slot_count) else return 0
  max(after_cuts, timing.preferred).clamp(earliest, latest) + timing.slot_count
}

// How many slots start less than 366 days ahead, which is also the number of the next one.
spec fn Request.furthest_slot(self) -> Int { max_outage_lead_seconds.ceil_div(@slot_minutes * 60) }

// Whether the plan holds each of the cycle's starts up to that slot, or else ends with one that's
// better, since it's after every outage and nearer to the preferred start.
spec fn Request.has_room_for(self, job: Cycle, slot_count: Int) -> Bool {
  (timeline, slot_seconds) = (@timeline(), @slot_minutes * 60)
  last = slot_count - job.load(timeline).size
  ends_with_better = job.may_start(last, timeline, slot_count)
    and last >= job.preferred_slot(timeline)
    and every outage in @outages { outage.end <= @start + last * slot_seconds }

  every first: Size {
    if first <= @furthest_slot() and job.allows_start(first, timeline) {
      job.may_start(first, timeline, slot_count) or ends_with_better
    }
  }
}

// Whether every plan of at least this many slots has room for the cycle.
spec fn Request.has_room_from(self, job: Cycle, least: Int) -> Bool {
  every count: Size {
    if count >= least { @has_room_for(job, count) }
  }
}
