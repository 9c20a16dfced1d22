fn at(time: Duration) -> Moment { Moment.epoch() + time }

fn channel_with(value: Int, time: Duration) -> Channel {
  var channel = Channel(Source { name: "a", tolerance: 5, max_age: 10s, max_lead: 1s }, 0)
  channel.report(Reading { value, at: at(time) })
  channel
}

fn Channel.status_at(self, now: Moment, consensus: [Ballot]) -> Status {
  @judge(now, rates.no_change, consensus, []).status
}

test "a reading is fresh up to and including both limits" {
  channel = channel_with(7, 100s)
  expect channel.status_at(at(110s), []) == :accepted
  expect channel.status_at(at(110s + 1us), []) == :stale(10s + 1us)
  expect channel.status_at(at(99s), []) == :accepted
  expect channel.status_at(at(99s - 1us), []) == :future_dated(1s + 1us)
}

test "a late arrival doesn't replace a newer reading, but a correction does" {
  var channel = channel_with(7, 100s)
  channel.report(Reading { value: 8, at: at(99s) })
  expect channel.inbox.latest?.value == 7
  channel.report(Reading { value: 9, at: at(100s) })
  expect channel.inbox.latest?.value == 9
}

test "a reading from the far future doesn't block the real ones" {
  var channel = channel_with(7, 100_000h)
  if each(false, true) { channel.take_out_of_service() }
  channel.settle(at(100s), channel.judge(at(100s), rates.no_change, [], []))
  expect channel.inbox.latest is none
  channel.report(Reading { value: 8, at: at(101s) })
  expect channel.inbox.latest?.value == 8
}

test "a source that's out of service has no ballot" {
  var channel = channel_with(7, 100s)
  channel.take_out_of_service()
  expect channel.status_at(at(100s), []) == :out_of_service
  expect channel.candidate(at(100s), rates.no_change) is none
}

test "an outvoted source is told who contradicts it" {
  b = Ballot { source: "b", group: 1, value: 50, at: Moment.epoch(), tolerance: 5, margin: 5 }
  c = Ballot { ..b, source: "c", group: 2 }
  expect channel_with(7, 100s).status_at(at(100s), [b, c]) == :outvoted(["b", "c"])
  expect channel_with(40, 100s).status_at(at(100s), [b, c]) == :accepted
}
