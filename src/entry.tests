fn typed(keys: Str) -> Entry {
  var entry = Entry.new()
  entry.choose(0)
  for key in keys.chars {
    match key {
      ':' => entry.type_colon()
      '<' => entry.erase()
      else => entry.type_digit(Int(key) - Int('0'))
    }
  }

  entry
}

fn shown(keys: Str) -> Text { typed(keys).time_text() }

test shown {
  "3<2351" => "23:51"
  "1:<627" => "16:27"
  ""       => "__:__"
  "074"    => "07:4_"
  "742"    => "07:42"
  "7:42"   => "07:42"
  "0:05"   => "00:05"
  "23599"  => "23:59"
  "235<4"  => "23:4_"
}

type Keystroke = digit(Digit) | colon | backspace

test "Backspace undoes whichever key last changed the time" (keys: List<Keystroke>) {
  var entry = typed(""), earlier = List<Entry>()
  for key in keys {
    before = entry
    match key {
      :digit(digit) => entry.type_digit(digit)
      :colon => entry.type_colon()
      :backspace => entry.erase()
    }

    if key is :backspace {
      expect entry == (earlier.pop() else Entry.new())
    } else if entry.time_text() != before.time_text() {
      earlier.push(before)
    }
  }
}

test "every time of day can be typed as it's shown" {
  for minute in 0..clock.minutes_per_day {
    time = clock.clock_time(minute)
    expect typed("{time}").answer().time == time
  }
}

test "an answer needs a train, and a time that exists" {
  expect typed("<0742").answer() fails Problem.no_train
  expect typed("074").answer() fails Problem.no_time
  expect typed("2400").answer() fails Problem.no_such_hour
  expect typed("0760").answer() fails Problem.no_such_minute
}
