// How fast the quantity can change, and so how far a reading can be from the truth at a vote.

import ./ballots { Tolerance }

pub type Amount = Int where it >= 0
pub type Period = Duration where it > 0s

// The quantity changes by at most `amount` in each `per`, and in proportion in any other time.
pub data Rate { amount: Amount, per: Period }

pub const no_change = Rate { amount: 0, per: 1s }

// The tolerance, plus what the quantity could change between `taken` and `now`, whichever is first.
pub fn Rate.margin(self, tolerance: Tolerance, taken: Moment, now: Moment) -> Tolerance {
  claim is_margin(result, self, tolerance, taken, now)
  claim if @amount == 0 or taken == now { result == tolerance }

  change = @amount.mul_div((now - taken).micros().abs(), @per.micros(), :ceiling)
    else return Int.max_value()

  tolerance.saturating_add(change)
}

// The least whole number that's enough, or else the largest value.
pub spec fn is_margin(margin: Int, rate: Rate, tolerance: Int, taken: Moment, now: Moment) -> Bool {
  not rate.stays_within(margin - tolerance - 1, taken, now)
    and (rate.stays_within(margin - tolerance, taken, now) or margin == Int.max_value())
}

spec fn Rate.stays_within(self, change: Int, taken: Moment, now: Moment) -> Bool {
  @amount * (now.micros() - taken.micros()).abs() <= change * @per.micros()
}

// The quantity could go from one value to the other in that time.
pub spec fn Rate.allows(self, before: Int, after: Int, taken: Moment, now: Moment) -> Bool {
  (after - before).abs() * @per.micros() <= @amount * (now.micros() - taken.micros()).abs()
}

// The whole margin is more than the largest value.
pub spec fn Rate.cuts_short(self, tolerance: Int, taken: Moment, now: Moment) -> Bool {
  not @stays_within(Int.max_value() - tolerance, taken, now)
}
