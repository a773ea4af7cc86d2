// Debounces raw readings of the five contacts. Nothing here touches the hardware or a clock.

import ./plan { Stage }

// What the contacts read at one poll, shield first. The time is measured from any fixed start.
pub data Sample { time: Duration, closed: [Bool; 5] }

const earliest_time = Duration.from_ms(Int.min_value())

// What the samples so far show. Its size doesn't depend on how many there have been.
pub type Contacts {
  pub readonly debounce: Duration,
  pub readonly now: Duration = earliest_time,  // The latest time in any sample.
  last_made_at: Duration = earliest_time,      // The time of the latest sample at which one made.

  // These hold the time of the first sample in the current run of such readings.
  closed_since: [Duration?; 5] = [none; 5],
  all_open_since: Duration? = none,

  // Every sample, with the time that it counted as. Only claims read it, and it's never stored.
  pub readonly samples: ProofOnly<List<Sample>> = proof_only([]),
}
  claim every sample in @samples { sample.time <= @now }
  claim every stage: Stage {
    starts_run(@closed_since[Int(stage)], @samples, :closed(stage))
  }
  claim starts_run(@all_open_since, @samples, :all_open)

pub fn Contacts.new(debounce: Duration) -> Contacts {
  claim result.debounce == debounce and result.samples.is_empty()
  claim every time: Duration { result.now <= time }

  Contacts { debounce }
}

pub fn Contacts.after(self, sample: Sample) -> Contacts {
  // An earlier time counts as the latest so far.
  claim result.now == if sample.time < @now { @now } else { sample.time }
  claim result.samples == @samples + [Sample { ..sample, time: result.now }]
  claim result.debounce == @debounce

  // A made contact stays made for just as long as it reads closed, and no open one is made.
  claim every stage: Stage {
    if @is_made(stage) or result.is_made(stage) {
      result.is_made(stage) == sample.closed[Int(stage)]
    }
  }

  claim result.last_made_at
    == if any stage: Stage { result.is_made(stage) and not @is_made(stage) } {
      result.now
    } else {
      @last_made_at
    }

  now = max(@now, sample.time)
  var closed_since: [Duration?; 5] = [none; 5]
  for at, is_closed in sample.closed {
    if is_closed { closed_since[at] = @closed_since[at] else now }
  }

  var next = Contacts {
    ..self,
    now,
    closed_since,
    all_open_since: if sample.closed.has(true) { none } else { @all_open_since else now },
    samples: proof_only(@samples + [Sample { ..sample, time: now }]),
  }

  if Stage.all.any(stage => next.is_made(stage) and not @is_made(stage)) { next.last_made_at = now }
  next
}

// Whether the contact has read closed for the debounce time, and still does.
pub fn Contacts.is_made(self, stage: Stage) -> Bool {
  claim result == @has_held(:closed(stage))

  @has_settled(@closed_since[Int(stage)])
}

pub fn Contacts.is_any_made(self) -> Bool {
  claim result == any stage: Stage { @is_made(stage) }

  Stage.all.any(stage => @is_made(stage))
}

pub fn Contacts.are_all_made(self) -> Bool {
  claim result == every stage: Stage { @is_made(stage) }

  Stage.all.all(stage => @is_made(stage))
}

// Whether all five have read open for the debounce time, and still do.
pub fn Contacts.is_vacant(self) -> Bool {
  claim result == @has_held(:all_open)

  @has_settled(@all_open_since)
}

// Returns the made contact that reads open in the next sample, if there is one. Of several, it's
// the one nearest to signals, which broke first.
pub fn Contacts.pulled_by(self, sample: Sample) -> Stage? {
  claim if result is some(named) { @is_made(named) and not sample.closed[Int(named)] }
  claim every stage: Stage {
    if @is_made(stage) and not sample.closed[Int(stage)] {
      result is some(named) and Int(named) >= Int(stage)
    }
  }

  Stage.all.last_where(stage => @is_made(stage) and not sample.closed[Int(stage)])
}

// Returns the contact that a card has stalled before, if it has. One that reads closed is only
// waiting out its debounce time, however late the sample was.
pub fn Contacts.stalled_before(self, stall_limit: Duration) -> Stage? {
  claim every stage: Stage {
    (result == stage)
      == (@is_any_made()
        and @now - @last_made_at >= stall_limit
        and @samples.last() is some(latest)
        and not latest.closed[Int(stage)]
        and every earlier: Stage {
          if Int(earlier) < Int(stage) { @is_made(earlier) }
        })
  }

  if not @is_any_made() { return none }
  next = try Stage.all.first_where(stage => not @is_made(stage))
  if @now - @last_made_at >= stall_limit and @closed_since[Int(next)] is none { next } else { none }
}

fn Contacts.has_settled(self, since: Duration?) -> Bool {
  since is some(start) and @now - start >= @debounce
}

// The claims above are written in terms of these definitions.

spec type Reading = closed(Stage) | all_open

spec fn Sample.shows(self, reading: Reading) -> Bool {
  match reading {
    :closed(stage) => @closed[Int(stage)]
    :all_open => every stage: Stage { not @closed[Int(stage)] }
  }
}

spec fn holds_from(samples: [Sample], first: Int, reading: Reading) -> Bool {
  every at, sample in samples { at < first or sample.shows(reading) }
}

// The reading has held in every sample since one that's at least the debounce time old.
spec fn Contacts.has_held(self, reading: Reading) -> Bool {
  any first, sample in @samples {
    @now - sample.time >= @debounce and holds_from(@samples, first, reading)
  }
}

// It's the time of the oldest sample since which the reading has held, or none if there isn't one.
spec fn starts_run(since: Duration?, samples: [Sample], reading: Reading) -> Bool {
  (every first, sample in samples {
    if holds_from(samples, first, reading) { since is some(start) and start <= sample.time }
  })
    and if since is some(start) {
      any first, sample in samples { sample.time == start and holds_from(samples, first, reading) }
    }
}
