// Times of day. The railway counts minutes on past midnight, so that later is always larger, and
// wraps them only to show a time or to compare it with one that was typed.

pub const minutes_per_day = 24 * 60

// Minutes since the midnight before the shift began. Five past the next midnight is 1445.
pub type Minute = Int

pub type Hour = Int where 0 <= it < 24
pub type MinuteOfHour = Int where 0 <= it < 60

// What a 24-hour clock shows.
pub data ClockTime { hour: Hour, minute: MinuteOfHour }

ClockTime is Shown {
  fn text(self) -> Text { "{@hour.zero_pad(2)}:{@minute.zero_pad(2)}" }
}

// Whether a clock shows `time` at this minute, on whichever day that falls.
pub spec fn shows(time: ClockTime, at: Int) -> Bool {
  (at - (time.hour * 60 + time.minute)) % 1440 == 0
}

pub fn clock_time(at: Minute) -> ClockTime {
  claim every time: ClockTime { shows(time, at) == (time == result) }

  since_midnight = at.floor_mod(minutes_per_day)
  ClockTime { hour: since_midnight / 60, minute: since_midnight % 60 }
}

pub fn is_same_day(a: Minute, b: Minute) -> Bool {
  a.floor_div(minutes_per_day) == b.floor_div(minutes_per_day)
}
