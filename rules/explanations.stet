// Puts a verdict into words, for a log or an operator's screen.

part of verdicts

pub Verdict is Shown {
  fn text(self) -> Text { "{@source.name}: {@reason()}" }
}

// The line for the source that a decision names, which disagrees with these others.
internal fn Verdict.as_likely_at_fault(self, others: [Text]) -> Text {
  "{@source.name}: {@reading_text()}, likely at fault, disagrees with {others.join(", ")}"
}

fn Verdict.reading_text(self) -> Text {
  if @reading is some(reading) { "read {reading.value}" } else { "has no reading" }
}

fn Verdict.reason(self) -> Text {
  read = @reading_text()
  match @status {
    :accepted => "{read}, accepted"
    :out_of_service => "out of service"
    :no_reading => read
    :stale(age) => "{read}, stale at {age} old (the limit is {@source.max_age})"
    :future_dated(lead) => "{read}, dated {lead} ahead (the limit is {@source.max_lead})"
    :outvoted(majority) => "{read}, outvoted by {majority.join(", ")}"
    :on_probation => "{read}, on probation{@progress()}"
  }
}

fn Verdict.progress(self) -> Text {
  probation = @probation else return ""
  count = "{probation.passed} of {@source.probation_readings}"
  match probation.cause {
    :outvoted => " after being outvoted ({count} readings independently confirmed)"
    :stale => " after going stale ({count} readings passed)"
    :future_dated => " after a reading from the future ({count} readings passed)"
    :out_of_service => " after being out of service ({count} readings passed)"
  }
}
