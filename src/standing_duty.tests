test "rounds are counted as if one at a time, up to and including this moment" (
  interval: Interval,
  minutes: i16,
) {
  now = Moment.epoch()
  first = now + 1m * minutes + each(-1us, 0us, 1us)
  var round = first, rounds = 0
  while round <= now {
    round += 1m * interval
    rounds += 1
  }

  details = DutyDetails { title: "Count", kind: :repeating(interval) }
  duty = Duty { post_id: "top", details, next_round: first }
  expect duty.rounds_by(now) == rounds and duty.after_rounds_by(now).next_round == round
}
