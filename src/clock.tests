fn shown(at: Minute) -> Text { "{clock_time(at)}" }

test shown {
  0    => "00:00"
  462  => "07:42"
  1439 => "23:59"
  1440 => "00:00"
  1446 => "00:06"
  1500 => "01:00"
}

test is_same_day {
  0, 1439    => true
  1439, 1440 => false
  1440, 1500 => true
}
