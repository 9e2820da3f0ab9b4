// An answer that's being typed, one key at a time.
import ./clock { ClockTime, Hour, MinuteOfHour }
import ./question { Answer }
import ./timetable { TrainId }

type Digit = Int where 0 <= it <= 9

// Why an answer can't be marked yet. None of these counts against the trainee.
pub table Problem | message: Str {
  no_train        | "Type the letter of the first train."
  unknown_train   | "No train has that letter."
  no_time         | "Type all four digits of the time."
  no_such_hour    | "Hours stop at 23. After 23:59 comes 00:00."
  no_such_minute  | "Minutes stop at 59. Carry the rest into the hour."
}

pub type Entry {
  pub readonly train: TrainId? = none,
  typed: List<Digit> = [],
  // Whether a colon ended the hour after one digit.
  has_short_hour: Bool = false,
}

pub fn Entry.new() -> Entry { Entry {} }

pub fn Entry.choose(edit self, train: TrainId) { @train = train }

pub fn Entry.type_digit(edit self, digit: Int) {
  require 0 <= digit <= 9

  if @digits().size < 4 { @typed.push(digit) }
}

// A colon is optional, but it lets 0:05 stand for 00:05.
pub fn Entry.type_colon(edit self) {
  if @digits().size == 1 { @has_short_hour = true }
}

pub fn Entry.erase(edit self) {
  if @has_short_hour and @typed.size == 1 {
    @has_short_hour = false
  } else if @typed.pop() is none {
    @train = none
  }
}

// The digits of the time so far. No hour begins with 3 or more, so 742 can only mean 07:42.
fn Entry.digits(self) -> List<Digit> {
  var digits = copy @typed
  if @typed.first() is some(first) and (first >= 3 or @has_short_hour) { digits.insert(0, 0) }
  digits
}

// The time so far, such as 07:4_.
pub fn Entry.time_text(self) -> Text {
  digits = @digits().map(digit => "{digit}").join("").pad_end(4, '_')
  "{digits[..2]}:{digits[2..]}"
}

pub fn Entry.answer(self) -> Answer {
  train = @train else fail Problem.no_train
  [a, b, c, d] = @digits() else fail Problem.no_time
  hour = Hour.of(a * 10 + b) else fail Problem.no_such_hour
  minute = MinuteOfHour.of(c * 10 + d) else fail Problem.no_such_minute
  Answer { train, time: ClockTime { hour, minute } }
}
