const start = Moment.epoch()

test "a margin is rounded up, whichever side of the vote the reading is on" {
  rate = Rate { amount: 100, per: 1s }
  side = each(-1, 1)
  expect rate.margin(5, start, start) == 5
  expect rate.margin(5, start + side * 1us, start) == 6
  expect rate.margin(5, start + side * 10ms, start) == 6
  expect rate.margin(5, start + side * (10ms + 1us), start) == 7
}

test "with no rate, a margin is the tolerance" (tolerance: Tolerance, taken: Moment, now: Moment) {
  expect no_change.margin(tolerance, taken, now) == tolerance
}

test "a margin is exact up to the largest value, and stops there" {
  top = Int.max_value()
  fastest = Rate { amount: top, per: 1h }
  expect fastest.margin(0, start, start + 30m) == top / 2 + 1
  expect fastest.margin(top / 2 - 1, start, start + 30m) == top - 1
  expect fastest.margin(top / 2 + 1, start, start + 30m) == top
  expect fastest.margin(0, start, start + 1h + 1us) == top

  forever = Duration.from_seconds(top)
  expect Rate { amount: top, per: 1us }.margin(top, start - forever, start + forever) == top
  expect Rate { amount: 1, per: forever }.margin(0, start - forever, start + forever) == 1
}

test "a rate needs an amount of zero or more, and a time of more than zero" {
  expect Amount.of(-1) is none and Amount.of(0) is not none
  expect Period.of(0s) is none and Period.of(1us) is not none
}
