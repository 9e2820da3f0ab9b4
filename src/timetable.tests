import ./samples { at, morning, night }

test "a delay counts from its own station onward" {
  express = morning().trains[1]
  expect express.time_at(0) == at(7_40)
  expect express.time_at(1) is none
  expect express.time_at(2) == at(8_06) and express.time_at(5) == at(8_31)
}

test "a delay can carry a train past midnight" { expect night().trains[0].time_at(2) == at(24_03) }

test "a letter of either case names a train on the page" {
  expect morning().train_with_letter('a') == 0 and morning().train_with_letter('E') == 4
  expect morning().train_with_letter('f') is none and morning().train_with_letter('é') is none
}
