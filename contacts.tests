// Builds a reading of the five contacts from a test of each one's position.
pub fn closed_where(is_closed: fn(Int) -> Bool) -> [Bool; 5] {
  [is_closed(0), is_closed(1), is_closed(2), is_closed(3), is_closed(4)]
}

// Reads a sample that's written as its time in ms, and a digit for each contact, as in `10:11100`.
pub fn sample(written: Str) -> Sample {
  (ms, some(digits)) = written.cut(':') else panic("a sample has a colon")
  time = Duration.from_ms(ms.to_int() else panic("a sample starts with its time"))
  Sample { time, closed: closed_where(at => digits[at] == '1') }
}

fn contacts_after(samples: Str, debounce: Duration = 10ms) -> Contacts {
  var contacts = Contacts.new(debounce)
  for written in samples.words() { contacts = contacts.after(sample(written)) }
  contacts
}

fn made_after(samples: Str, debounce: Duration = 10ms) -> List<Stage> {
  contacts = contacts_after(samples, debounce)
  Stage.all.filter(stage => contacts.is_made(stage))
}

test "a contact makes once it has read closed for the debounce time" {
  expect made_after("") == []
  expect made_after("0:10000 5:10001 9:10001") == []
  expect made_after("0:10000 5:10001 10:10001") == [:shield]
  expect made_after("0:10000 5:10001 15:10001") == [:shield, :signals]
}

test "with no debounce time, a contact makes at once" {
  expect made_after("7:01000", each(0ms, -1ms)) == [:ground]
}

test "a contact that reads open isn't made, and its wait starts again" {
  expect made_after("0:11000 10:11000 11:10000") == [:shield]
  expect made_after("0:11000 2:10000 3:11000 12:11000") == [:shield]
  expect made_after("0:11000 2:10000 3:11000 13:11000") == [:shield, :ground]
}

test "an earlier time counts as the latest so far" {
  expect made_after("100:00000 0:10000 109:10000") == []
  expect made_after("100:00000 0:10000 110:10000") == [:shield]
  expect made_after("100:10000 110:10000 0:10000") == [:shield]
}

test "the first sample may have any time" {
  expect made_after("-20:10000 -10:10000") == [:shield]
  expect made_after("{Int.min_value()}:10000 {Int.max_value()}:10000") == [:shield]
  expect made_after("{each(Int.min_value(), Int.max_value())}:10000") == []
  expect made_after("-1000000000000000:10000 -999999999999990:10000") == [:shield]
}

test "the contacts are vacant once all five have read open for the debounce time" {
  expect not contacts_after("", 0ms).is_vacant()
  expect contacts_after("0:00000", 0ms).is_vacant()
  expect contacts_after("0:11111 1:00000 11:00000").is_vacant()
  expect not contacts_after("0:11111 1:00000 10:00000").is_vacant()
  expect not contacts_after("0:00000 5:00010 6:00000 15:00000").is_vacant()
  expect not contacts_after("0:00000 10:00000 11:00001").is_vacant()
}
