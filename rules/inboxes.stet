// Which of a source's reports are taken, and how long each is held.

import ./sources { Reading, Source }

pub type Inbox {
  // The one reading that's held.
  pub readonly latest: Reading? = none,
  // The time of the first vote that saw `latest`.
  pub readonly first_seen: Moment? = none,
  // The time of the last reading before `latest` that a vote saw and didn't drop. It's only used
  // in confirming a source, and has no say in which reports are taken.
  pub readonly previous_at: Moment? = none,
  pub readonly cutoffs: Cutoffs = Cutoffs {},
}
  claim @first_seen is none or @latest is not none

  // While a reading is held, it keeps out all that the cutoffs would.
  claim if @latest is some(held) {
    not (@cutoffs.kept is some(kept) and held.at < kept)
      and not (@cutoffs.withdrawn is some(withdrawn) and held.at <= withdrawn)
  }

// Once the held reading has been dropped or withdrawn, these stop an old one from being sent again.
// A vote lifts a cutoff that it finds future-dated, or it would block every real reading. That's
// why `previous_at`, which is never lifted, can't serve as `kept`. Each is lifted on its own, so
// the later one can't stand for both.
pub data Cutoffs {
  // The time of the latest reading that a vote saw and didn't drop.
  kept: Moment? = none,
  // The time of the reading that was last withdrawn by a return to service.
  withdrawn: Moment? = none,
}

pub fn Inbox.new() -> Inbox { Inbox {} }

// No vote has seen the reading that's held. A reading counts toward probation only once.
pub fn Inbox.is_new(self) -> Bool { @latest is not none and @first_seen is none }

// The whole rule for ignoring a report. One that has the held reading's timestamp is a correction.
fn Inbox.ignores(self, at: Moment) -> Bool {
  if @latest is some(held) { return at < held.at }
  (@cutoffs.kept is some(kept) and at <= kept)
    or (@cutoffs.withdrawn is some(withdrawn) and at <= withdrawn)
}

pub fn Inbox.report(edit self, reading: Reading) {
  claim self == (old self).after_report(reading)
  claim @is_new() == ((old self).is_new() or (old self).is_news(reading))

  if @ignores(reading.at) { return }
  is_correction = @latest is some(held) and reading.at == held.at
  if not is_correction { @let_go() }
  @latest = reading
}

pub fn Inbox.withdraw(edit self) {
  claim self == (old self).after_withdrawal()

  at = @latest?.at
  @let_go()
  @cutoffs.withdrawn = at else @cutoffs.withdrawn
}

// Ends a vote. A reading from the future is dropped, or it would block every real one until its
// time came, and then be taken as fresh.
pub fn Inbox.settle(edit self, source: Source, now: Moment) {
  claim self == (old self).after_vote(source, now)

  if @latest is some(reading) and source.is_ahead(reading.at, now) { @let_go() }
  if @latest is some(reading) {
    @first_seen = @first_seen else now
    @cutoffs.kept = reading.at
  }

  if @cutoffs.kept is some(at) and source.is_ahead(at, now) { @cutoffs.kept = none }
  if @cutoffs.withdrawn is some(at) and source.is_ahead(at, now) { @cutoffs.withdrawn = none }
}

// Gives up the reading that's held, which becomes the previous one if a vote has seen it.
fn Inbox.let_go(edit self) {
  if @first_seen.take() is not none { @previous_at = @latest?.at }
  @latest = none
}

// A reading is later than the ones that are held, were kept and were withdrawn.
pub spec fn Inbox.is_news(self, reading: Reading) -> Bool {
  not (@latest is some(held) and reading.at <= held.at)
    and not (@cutoffs.kept is some(kept) and reading.at <= kept)
    and not (@cutoffs.withdrawn is some(withdrawn) and reading.at <= withdrawn)
}

pub spec fn Inbox.after_report(self, reading: Reading) -> Inbox {
  if @cutoffs.withdrawn is some(withdrawn) and reading.at <= withdrawn { return self }
  match @latest {
    some(held) if reading.at < held.at => self
    some(held) if reading.at == held.at => Inbox { ..self, latest: reading }
    _ if @cutoffs.kept is some(kept) and reading.at <= kept => self
    else => Inbox { ..self, latest: reading, first_seen: none, previous_at: @last_seen_at() }
  }
}

pub spec fn Inbox.after_withdrawal(self) -> Inbox {
  Inbox {
    latest: none,
    first_seen: none,
    previous_at: @last_seen_at(),
    cutoffs: Cutoffs { ..@cutoffs, withdrawn: @latest?.at else @cutoffs.withdrawn },
  }
}

pub spec fn Inbox.after_vote(self, source: Source, now: Moment) -> Inbox {
  limit = now.micros() + source.max_lead.micros()
  is_dropped = @latest is some(reading) and reading.at.micros() > limit
  Inbox {
    latest: if is_dropped { none } else { @latest },
    first_seen: if is_dropped or @latest is none { none } else { some(@first_seen else now) },
    previous_at: if is_dropped { @last_seen_at() } else { @previous_at },
    cutoffs: Cutoffs {
      kept: unless_after(limit, @latest?.at) else unless_after(limit, @cutoffs.kept),
      withdrawn: unless_after(limit, @cutoffs.withdrawn),
    },
  }
}

// The time of the last reading that a vote saw and didn't drop.
spec fn Inbox.last_seen_at(self) -> Moment? {
  if @latest is some(held) and @first_seen is not none { held.at } else { @previous_at }
}

spec fn unless_after(micros: Int, time: Moment?) -> Moment? {
  if time is some(at) and at.micros() > micros { none } else { time }
}
