// Which of a source's readings may be judged or used, through any calls.

part of proved

// Once a vote has seen a reading and not dropped it, no verdict is about an older one, and it never
// passes again, whatever is called. That lasts until a vote finds the latest such reading
// future-dated.
pub fn never_goes_back(take voter: Voter, at: Size, source: Source, calls: [Call]) -> Bool {
  proved require voter.channel(at)?.source == source
  claim result

  var kept_at: Moment? = none, passed = 0
  for call in calls {
    invariant voter.channel(at) is some(channel)
      and channel.source == source
      and passed >= 0
      and if kept_at is some(kept) {
        channel.inbox.cutoffs.kept == kept
          and (channel.probation?.passed else 0) <= passed
          and if channel.inbox.latest is some(held) {
            held.at > kept or (held.at == kept and not channel.inbox.is_new())
          }
      }

    now = make_unless_a_vote(edit voter, call) else continue
    verdict = voter.vote(now).verdicts[at]
    has_passed = (verdict.probation?.passed else 0) > passed
    passed = verdict.probation?.passed else 0
    if kept_at is some(kept) and verdict.reading is some(reading) {
      if reading.at < kept or (reading.at == kept and has_passed) { return false }
    }

    if verdict.reading is some(reading) and reading.at - now <= source.max_lead {
      kept_at = reading.at
    }

    if kept_at is some(kept) and kept - now > source.max_lead { kept_at = none }
  }

  true
}

// No reading is used more than `max_age` after the first vote that saw it, whatever is called, and
// even if it's corrected or sent again. It isn't accepted, and doesn't count toward probation. That
// lasts until a vote drops it, or finds a later one that was kept future-dated.
pub fn uses_no_reading_for_too_long(
  take voter: Voter,
  at: Size,
  source: Source,
  reading: Reading,
  first_vote: Moment,
  calls: [Call],
) -> Bool {
  proved require voter.channel(at) is some(channel)
    and channel.source == source
    and channel.inbox.is_news(reading)

  claim result

  voter.report(source.name, reading.value, reading.at) catch _ { return false }
  if voter.vote(first_vote).verdicts[at].reading != reading { return false }
  var kept_at = reading.at, last_vote = first_vote
  for call in calls {
    invariant voter.channel(at) is some(channel)
      and channel.source == source
      and if kept_at - last_vote <= source.max_lead {
        channel.inbox.cutoffs.kept == kept_at
          and kept_at >= reading.at
          and if channel.inbox.latest is some(latest) {
            latest.at >= kept_at
              and (latest.at > reading.at or channel.inbox.first_seen == first_vote)
          }
      }

    if kept_at - last_vote > source.max_lead { return true }
    last_vote = make_unless_a_vote(edit voter, call) else continue
    verdict = voter.vote(last_vote).verdicts[at]
    held = verdict.reading else continue
    is_used = verdict.status is :accepted | :on_probation
    if held.at == reading.at and is_used and last_vote - first_vote > source.max_age {
      return false
    }

    if held.at - last_vote <= source.max_lead { kept_at = held.at }
  }

  true
}

// Nothing that a source reported before its return is judged or used after it, whatever is called
// and whatever its probation. Each verdict is about a reading that was reported since, and with
// none, the source has `no_reading` and its probation hasn't moved.
pub fn starts_afresh_on_its_return(take voter: Voter, at: Size, name: Str, calls: [Call]) -> Bool {
  proved require voter.channel(at) is some(channel)
    and channel.source.name == name
    and not channel.is_in_service

  claim result

  voter.return_to_service(name) catch _ { return false }
  var reported = List<Reading>(), is_out = false
  for call in calls {
    invariant voter.channel(at) is some(channel)
      and channel.source.name == name
      and channel.is_in_service != is_out
      and (if channel.inbox.latest is some(reading) { reported.has(reading) })
      and if reported.is_empty() { channel.probation == Probation { cause: :out_of_service } }

    if call is :report(source, reading) and source == name { reported.push(reading) }
    is_out = call.leaves_out(name, is_out)
    now = make_unless_a_vote(edit voter, call) else continue
    verdict = voter.vote(now).verdicts[at]
    if verdict.reading is some(reading) and not reported.has(reading) { return false }
    if reported.is_empty() and not is_unjudged(verdict, is_out) { return false }
  }

  true
}

// Nor does an old reading get in by being sent again. After a source is returned holding `held`,
// each verdict is about a later reading, and until one is reported, the source isn't judged. That
// lasts until a vote finds `held` future-dated, or another return withdraws a later reading.
pub fn ignores_what_is_sent_again(
  take voter: Voter,
  at: Size,
  source: Source,
  held: Reading,
  calls: [Call],
) -> Bool {
  proved require voter.channel(at) is some(channel)
    and channel.source == source
    and channel.inbox.latest == held
    and not channel.is_in_service

  claim result

  voter.return_to_service(source.name) catch _ { return false }
  var has_moved_on = false, is_out = false
  for call in calls {
    invariant voter.channel(at) is some(channel)
      and channel.source == source
      and channel.is_in_service != is_out
      and channel.inbox.cutoffs.withdrawn == held.at
      and (if channel.inbox.latest is some(reading) { has_moved_on and reading.at > held.at })
      and (has_moved_on or channel.probation == Probation { cause: :out_of_service })

    if call is :put_back(name) and name == source.name and is_out and has_moved_on { return true }
    if call is :report(name, reading) and name == source.name and reading.at > held.at {
      has_moved_on = true
    }

    is_out = call.leaves_out(source.name, is_out)
    now = make_unless_a_vote(edit voter, call) else continue
    verdict = voter.vote(now).verdicts[at]
    if verdict.reading is some(reading) and reading.at <= held.at { return false }
    if not has_moved_on and not is_unjudged(verdict, is_out) { return false }
    if held.at - now > source.max_lead { return true }
  }

  true
}

// Whether the watched source is out of service after this call.
fn Call.leaves_out(self, watched: Str, was_out: Bool) -> Bool {
  match self {
    :take_out(name) if name == watched => true
    :put_back(name) if name == watched => false
    else => was_out
  }
}

fn is_unjudged(verdict: Verdict, is_out: Bool) -> Bool {
  verdict.reading is none
    and verdict.status == (if is_out { :out_of_service } else { :no_reading })
    and verdict.probation == Probation { cause: :out_of_service }
}
