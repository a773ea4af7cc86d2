// Debounces raw readings of the five contacts. Nothing here touches the hardware or a clock.

import ./plan { Stage }

// What the contacts read at one poll, shield first. The time is measured from any fixed start.
pub data Sample { time: Duration, closed: [Bool; 5] }

const earliest_time = Duration.from_ms(Int.min_value())

// What the samples so far show. Its size doesn't depend on how many there have been.
pub type Contacts {
  pub readonly debounce: Duration,
  pub readonly now: Duration = earliest_time,  // The latest time in any sample.
  last_made_at: Duration = earliest_time,      // The time of the latest sample at which one made.

  // These hold the time of the first sample in the current run of such readings.
  closed_since: [Duration?; 5] = [none; 5],
  all_open_since: Duration? = none,
}

pub fn Contacts.new(debounce: Duration) -> Contacts { Contacts { debounce } }

pub fn Contacts.after(self, sample: Sample) -> Contacts {
  now = max(@now, sample.time)
  var next = Contacts { debounce: @debounce, now, last_made_at: @last_made_at }
  for at, is_closed in sample.closed {
    if is_closed { next.closed_since[at] = @closed_since[at] else now }
  }

  if not sample.closed.has(true) { next.all_open_since = @all_open_since else now }
  if Stage.all.any(stage => next.is_made(stage) and not @is_made(stage)) { next.last_made_at = now }
  next
}

// Whether the contact has read closed for the debounce time, and still does.
pub fn Contacts.is_made(self, stage: Stage) -> Bool { @has_settled(@closed_since[Int(stage)]) }

// Whether all five have read open for the debounce time, and still do.
pub fn Contacts.is_vacant(self) -> Bool { @has_settled(@all_open_since) }

// Returns the contact that a mating card has stalled before, if it has. One that reads closed is
// only waiting out its debounce time, however late the sample was.
pub fn Contacts.stalled_before(self, stall_limit: Duration) -> Stage? {
  next = try Stage.all.first_where(stage => not @is_made(stage))
  if @now - @last_made_at >= stall_limit and @closed_since[Int(next)] is none { next } else { none }
}

fn Contacts.has_settled(self, since: Duration?) -> Bool {
  since is some(start) and @now - start >= @debounce
}
