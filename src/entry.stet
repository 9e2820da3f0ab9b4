// An answer that's being typed, one key at a time.
import ./clock { ClockTime, Hour, MinuteOfHour }
import ./journey { Trip }
import ./plan { Change }
import ./question { Answer, Mode }
import ./timetable { Station, TrainId }

type Digit = Int where 0 <= it <= 9

// Why a key is refused, or an answer can't be marked yet. None of these counts against the trainee.
pub table Problem | message: Str {
  no_train        | "Type the letter of the first train."
  unknown_train   | "No train has that letter."
  unknown_letter  | "No train or station has that letter."
  train_first     | "Type the first train before a station."
  off_the_way     | "Change somewhere between the last boarding and the destination."
  same_train      | "That's the train that's being left. Change to another."
  no_next_train   | "Type the letter of the train to change to."
  no_time         | "Type all four digits of the time."
  no_such_hour    | "Hours stop at 23. After 23:59 comes 00:00."
  no_such_minute  | "Minutes stop at 59. Carry the rest into the hour."
}

pub type Entry {
  mode: Mode,
  pub readonly train: TrainId? = none,
  pub readonly changes: List<Change> = [],
  // The station of a last change, whose train is still to be typed.
  pub readonly changing_at: Station? = none,
  typed: List<Digit> = [],
  // Whether a colon ended the hour after one digit.
  has_short_hour: Bool = false,
}

pub fn Entry.new(mode: Mode = :first_train) -> Entry { Entry { mode } }

// Completes a change, or else replaces the train that ends the journey.
pub fn Entry.choose(edit self, train: TrainId) {
  claim if fails { identical(self, old self) }

  station = @changing_at else @changes.last()?.station else {
    @train = train
    return
  }

  kept = if @changing_at is none { @changes.size - 1 } else { @changes.size }
  leaving = @changes[..kept].last()?.train else @train
  if leaving == train { fail Problem.same_train }
  @changes.truncate(kept)
  @changes.push(Change { station, train })
  @changing_at = none
}

// Begins a change, or replaces the station that ends the journey. It isn't given the timetable, so
// that a refusal can't give away where a train stops.
pub fn Entry.change_at(edit self, station: Station, trip: Trip) {
  claim if fails { identical(self, old self) }

  if @train is none { fail Problem.train_first }
  boarded = @changes.last()?.station else trip.from
  if not (boarded < station < trip.to) { fail Problem.off_the_way }
  @changing_at = station
}

pub fn Entry.type_digit(edit self, digit: Int) {
  require 0 <= digit <= 9

  if @digits().size < 4 { @typed.push(digit) }
}

// A colon is optional, but it lets 0:05 stand for 00:05.
pub fn Entry.type_colon(edit self) {
  if @digits().size == 1 { @has_short_hour = true }
}

pub fn Entry.erase(edit self) {
  if @has_short_hour and @typed.size == 1 {
    @has_short_hour = false
  } else if @typed.pop() is none {
    @shorten_journey()
  }
}

fn Entry.shorten_journey(edit self) {
  if @changing_at is not none {
    @changing_at = none
  } else if @changes.pop() is some(change) {
    @changing_at = change.station
  } else {
    @train = none
  }
}

// The digits of the time so far. No hour begins with 3 or more, so 742 can only mean 07:42.
fn Entry.digits(self) -> List<Digit> {
  var digits = copy @typed
  if @typed.first() is some(first) and (first >= 3 or @has_short_hour) { digits.insert(0, 0) }
  digits
}

// The time so far, such as 07:4_.
pub fn Entry.time_text(self) -> Text {
  digits = @digits().map(digit => "{digit}").join("").pad_end(4, '_')
  "{digits[..2]}:{digits[2..]}"
}

pub fn Entry.answer(self) -> Answer {
  train = @train else fail Problem.no_train
  if @changing_at is not none { fail Problem.no_next_train }
  [a, b, c, d] = @digits() else fail Problem.no_time
  hour = Hour.of(a * 10 + b) else fail Problem.no_such_hour
  minute = MinuteOfHour.of(c * 10 + d) else fail Problem.no_such_minute
  Answer { mode: @mode, train, changes: @changes, time: ClockTime { hour, minute } }
}
