import ./sample { notice_for }

fn time_to_answer(time_left: Duration, is_urgent: Bool = false) -> Duration {
  notice = notice_for(["bay"], is_urgent)
  now = notice.deadline - time_left
  notice.answer_by(now) - now
}

test "a relay has half of the time that's left, within limits" {
  expect time_to_answer(4h) == 2h
  expect time_to_answer(1_000_000h) == 6h
  expect time_to_answer(4h, is_urgent: true) == 1h
  expect time_to_answer(12m) == 10m
  expect time_to_answer(3m) == 3m
}
