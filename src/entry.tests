import ./samples { all_changes, whole_answer }

fn typed(keys: Str) -> Entry {
  var entry = Entry.new()
  entry.choose(0)
  for key in keys.chars {
    match key {
      ':' => entry.type_colon()
      '<' => entry.erase()
      else => entry.type_digit(Int(key) - Int('0'))
    }
  }

  entry
}

fn shown(keys: Str) -> Text { typed(keys).time_text() }

test shown {
  "3<2351" => "23:51"
  "1:<627" => "16:27"
  ""       => "__:__"
  "074"    => "07:4_"
  "742"    => "07:42"
  "7:42"   => "07:42"
  "0:05"   => "00:05"
  "23599"  => "23:59"
  "235<4"  => "23:4_"
}

type Keystroke = digit(Digit) | colon | backspace

test "Backspace undoes whichever key last changed the time" (keys: List<Keystroke>) {
  var entry = typed(""), earlier = List<Entry>()
  for key in keys {
    before = entry
    match key {
      :digit(digit) => entry.type_digit(digit)
      :colon => entry.type_colon()
      :backspace => entry.erase()
    }

    if key is :backspace {
      expect entry == (earlier.pop() else Entry.new())
    } else if entry.time_text() != before.time_text() {
      earlier.push(before)
    }
  }
}

test "every time of day can be typed as it's shown" {
  for minute in 0..clock.minutes_per_day {
    time = clock.clock_time(minute)
    expect typed("{time}").answer().time == time
  }
}

test "an answer needs a train, and a time that exists" {
  expect typed("<0742").answer() fails Problem.no_train
  expect typed("074").answer() fails Problem.no_time
  expect typed("2400").answer() fails Problem.no_such_hour
  expect typed("0760").answer() fails Problem.no_such_minute
}

const down_the_line = Trip { from: 0, ready: 0, to: 5, has_luggage: false }

// Trains are capitals, stations are their initials in lower case, and < is Backspace.
fn journey_typed(keys: Str, trip: Trip = down_the_line) -> Entry {
  var entry = Entry.new(:whole_journey)
  for key in keys.bytes {
    match key {
      '<' => entry.erase()
      '0'..='9' => entry.type_digit(key - '0')
      'A'..='H' => entry.choose(key - 'A')
      else => entry.change_at("pmtonw".find(key) else panic("it's no station"), trip)
    }
  }

  entry
}

test "a letter replaces the train or the station that ends the journey, even after digits" {
  keys = each("BmD0827", "ABmD0827", "BomD0827", "BmFD0827", "0827BmD", "B08m2F7D")
  expect journey_typed(keys).answer() == whole_answer("B1D", 8_27)
}

test "Backspace undoes the time, and then the journey from its end" {
  keys = "BmDnG08"
  for undone in 0..=keys.size {
    expect journey_typed(keys + "<".repeat(undone)) == journey_typed(keys[..keys.size - undone])
  }

  expect journey_typed("B08mD<<<") == journey_typed("Bm")
}

test "a change is to another train, strictly between the last boarding and the destination" {
  expect journey_typed(each("m", "08m", "B<m")) fails Problem.train_first
  expect journey_typed(each("Bp", "Bw", "BtDt", "BtDm", "BtDnt")) fails Problem.off_the_way
  expect journey_typed(each("Bp", "Bm", "Bo", "Bn"), Trip {
    from: 1,
    ready: 0,
    to: 3,
    has_luggage: false,
  }) fails Problem.off_the_way

  expect journey_typed(each("BmB", "BmDB", "BmDtD", "BmDtED")) fails Problem.same_train
  expect journey_typed(each("Bm", "Bm0827")).answer() fails Problem.no_next_train
}

test "every journey on eight trains can be typed, even one that goes back to an earlier train" {
  for first in 0..8 {
    for changes in all_changes(8, first, 0, 5) {
      var entry = journey_typed("0005")
      entry.choose(first)
      for change in changes {
        entry.change_at(change.station, down_the_line)
        entry.choose(change.train)
      }

      expect entry.answer() == Answer {
        mode: :whole_journey,
        train: first,
        changes,
        time: ClockTime { hour: 0, minute: 5 },
      }
    }
  }
}
