# voter
A Stet package that picks one value from redundant sensors, clocks or feeds. Your table changes the voting method as sources go stale, disagree or are taken out of service. Each vote gives a value, bounds on the truth, a quality grade, the row that was used, and the reason for every exclusion. If the readings disagree, it can also say which source to check first.

Add it to a program with `stet add PATH/TO/voter acme/voter`, and then:

```stet
import acme/voter { Config, Rate, Row, Source, Voter }

fn main() {
  var pressure = Voter(Config {
    sources: ["a", "b", "c", "d"].map(name => Source { name, tolerance: 5, max_age: 2s }),
    common_causes: [["a", "b"]],  // These two share a power supply.
    rate: Rate { amount: 150, per: 1s },  // The pressure never moves faster than this.
    rows: [
      Row { min_independent: 3, method: :median },
      Row { min_independent: 2, agreement: :agreeing, method: :average },
      Row { min_independent: 2, agreement: :disagreeing, method: :highest },
      Row { method: :no_answer },
    ],
  })

  now = Clock.now()
  pressure.report("a", 800, now)
  pressure.report("b", 802, now - 3s)
  pressure.report("c", 804, now)
  pressure.report("d", 950, now)

  decision = pressure.vote(now)
  Console.print("{decision}")
  if decision.value is some(value) {
    Console.print("{value} kPa, {decision.grade.name}")
  } else {
    Console.print("no pressure to go by, so shut down")
  }
}
```

That prints:

    802 by average, degraded (row 1: 2 healthy, 2 independent, bounds 795 to 809)
      b: read 802, stale at 3s old (the limit is 2s)
      d: read 950, outvoted by a, c
    802 kPa, degraded

[demo/main.stet](demo/main.stet) follows four gauges through several faults.

## The calls
| Call | What it does |
|-|-|
| `Voter(config)` | Fails on a repeated or unknown source name, or a faulty table. |
| `report(source, value, at)` | Records a reading, unless the source has reported a later one, or it's no later than one that was withdrawn, or it's an old one that's sent again after a drop. |
| `vote(now)` | Returns a `Decision`, and moves each probation along. |
| `take_out_of_service(source)` | Leaves a source out, whatever it reports. |
| `return_to_service(source)` | Withdraws the reading that it holds, and starts its probation. It does nothing to a source that's in service. |

Values are any `Int`, so pick a unit that's fine enough, such as millivolts. The package reads no clock. A vote's time and memory grow with the square of the number of sources. Three take under a microsecond, and a thousand about 3 ms, or 5 ms if they disagree.

| A `Source` has | Meaning |
|-|-|
| `tolerance` | How far a correct reading can be from the truth when it's taken. Don't pad it for lag, which the rate covers. |
| `max_age` | An older reading is stale. Its age counts from its timestamp, or from the first vote that saw it if that's earlier, and another report with the same timestamp doesn't restart it. |
| `max_lead`, 0s by default | How far ahead of the vote a reading may be dated. Raise it for a source with a clock of its own. |
| `probation_readings`, 3 by default | How many good readings in a row it takes to get back in. 0 turns probation off, and then a source's latest reading can be used even if it was outvoted before. |

In each vote, a fresh reading's **margin** is its source's tolerance, plus what the quantity could change at the `rate` between its timestamp and the vote, rounded up. That goes for one that's dated ahead, too. **Two readings agree if they differ by no more than the sum of their margins.** The default rate is no change, and then a margin is just the tolerance.

A `Decision` has the `value` if there is one, the `bounds` if any reading was accepted, the `grade`, the `row` (counted from 0) and its `method`, the `situation` that the row fitted, `verdicts`, and `likely_at_fault` if it names a source. Each source's verdict has its `reading`, `status` and `probation`, and its `margin` if the reading is fresh and the source is in service. It prints as a line of explanation.

## How a vote goes
1. **Sources are set aside** if they're `out_of_service`, `stale`, `future_dated` or `on_probation`, or have `no_reading`.
2. **The rest are compared.** Sources with a common cause form one group. A majority is readings that agree and come from more than half of the groups, and at least two. If there is one, a reading that agrees with no member of the largest majority, or of one that ties with it, is `outvoted`. Those left are `accepted`, or healthy.
3. **The accepted readings give the bounds.** Each reaches its margin either side of its number, and a group reaches as far as any of its readings. With k as half of the groups, rounded up, `low` is the k-th lowest of their lows, and `high` is the k-th highest of their highs. A margin or a bound stops at the end of the range of `Int`.
4. **The first row that fits chooses the method.** A row can ask for at least `min_independent` groups and `min_healthy` sources, that they're `agreeing` (every pair) or `disagreeing`, and that the high bound minus the low is at most `max_width`, once they're stretched to take in the value that the row's own method would give. That changes nothing for `median`, which stays within the bounds, or for `no_answer`, and the decision's `bounds` and the situation's `width` aren't stretched. A row with that limit never fits without bounds, so it needn't ask for a number of sources. The table has to end with `Row { method: :no_answer }`. It's refused if that row is repeated, or if any other would answer with no sources or is left nothing to fit by the rows before it. An earlier row only counts for that if it has no limit, or both have one, its own is at least as large, and its method is `median`, `no_answer` or the later row's.
5. **The method is applied** to the numbers as reported, within each group and then across the groups, so each group has the same weight. It's `median`, `average`, `no_answer`, or the cautious extreme that suits your quantity, `lowest` or `highest`. The value isn't moved to fit the bounds, so it can be outside them.

| Grade | Meaning |
|-|-|
| `full` | Two or more groups agree, and no source was left out. |
| `degraded` | The same, but some source was left out. |
| `unconfirmed` | One group is left, and its readings agree. |
| `disputed` | The accepted readings don't all agree. |
| `unavailable` | The row gave no answer. |

**Probation** follows being outvoted, stale, future-dated or out of service, and another such setback starts it again. A new reading passes if it's fresh and no majority outvotes it. A source is used again from the vote after its last pass. Only a reading that a vote sees can pass or fail, so vote at least as often as your sources report.

**A source that was outvoted also has to be confirmed** in each vote, in one of two ways, or its count goes back to 0:
- **By one source.** An accepted reading from another group differs from it by no more than its own margin plus the other's tolerance.
- **By all of the others.** Readings from at least two other groups are accepted, it agrees with every accepted reading from another group, and one of those is dated later than its previous reading. That's the last earlier one that a vote saw and didn't drop.

If none is left to confirm a source that you've repaired, take it out of service and return it.

**A future-dated reading is dropped** by the vote that finds it. After that, a report is ignored if it's dated at or before the source's latest reading that a vote saw and didn't drop, so an old one can't be sent again to serve the probation. That ends if a vote finds that reading itself more than `max_lead` ahead, as when your clock is set back.

**A return to service** withdraws the source's reading, whether it was reported before or while the source was out, so a test signal is neither used nor held against it. Until the source reports a later one, it has `no_reading`, and its probation stays at `out_of_service` with none passed. A report that's dated at or before the withdrawn reading is ignored, since it may have been sent twice. But if a vote finds the withdrawn reading more than `max_lead` ahead, it still says `no_reading`, and drops it like any other. So the next report may be an earlier one, or that same reading again.

[NOTES.md](NOTES.md) has the finer points, and the choices that were made where the spec is silent.

## Which source to check
A gauge that starts to drift makes votes `disputed` before it's outvoted. So when the accepted readings disagree, a decision may name one source as **likely at fault**:

    103 by median, disputed (row 0: 3 healthy, 3 independent, bounds 98 to 108)
      c: read 112, likely at fault, disagrees with a

**It's a hint of where to look first, and it may be wrong.** Here a read 100 and b 103, and it could be those two that have drifted. The named source is still accepted and starts no probation, and each vote names afresh.

```stet
if decision.likely_at_fault is some(named) {
  Console.print("check {named.source} against {named.disagrees_with.join(", ")}")
}
```

That's a `Dissenter`, whose `disagrees_with` has every accepted source that it disagrees with, in the order that the sources were given.

- It's the accepted source that disagrees with accepted readings from the most groups, counting its own group like any other.
- Of several, it's the one whose reading is furthest from what `median` would give, whatever the row, and even with no value.
- If that's a tie too, none is named.
- Nor is any when just two sources are accepted, or exactly two groups, even if one disagrees within itself, since nothing says which of the two is wrong.

## Choosing a rate
Give the fastest that the quantity can really change, even in an upset, and not how fast it usually does. Take it from the physics if you can, such as a pump's top flow. Otherwise find the steepest slope in your fastest source's logs, and add some to spare. It's a whole amount in any length of time, so half a unit per second is `Rate { amount: 1, per: 2s }`.

Then set each tolerance to the instrument's own accuracy, and date each reading by when it was measured. At 150 per second, a gauge with a tolerance of 5 has a margin of 5 as it reports, 20 after 0.1 seconds, and 155 after a second. So a slow gauge isn't blamed for its lag, and one that reads 120 high is still caught by a vote that comes as it reports.

- **If the rate is too low,** healthy slow sources are outvoted while the quantity moves, and the bounds may miss the truth.
- **If it's too high,** the bounds are wider than they need be, and a larger fault can hide in a margin.

`full` only says that the readings agree, which old ones easily do. If the value has to be close, give its row a limit, as in `Row { min_independent: 2, max_width: 50, method: :median }`, and put what to do otherwise in the rows below. Its value is then within that limit of the truth, whenever the truth is within the bounds. With no limit, methods such as `average` and `highest` can follow an old reading to far outside them.

## Voting on clocks
A time of day never stands still, so report each clock's **offset from the local clock,** dated by the local clock. That only moves as the local clock drifts, so **the drift is the rate.** In microseconds, 100 parts per million is `Rate { amount: 100, per: 1s }`. A tolerance covers that clock's own error, and half of the round trip to it.

```stet
// `theirs` is what the clock said when the local one said `local`.
clocks.report("gps", (theirs - local).micros(), local)

now = Clock.now()
if clocks.vote(now).bounds is some(offset) {
  Console.print("it's between {now + offset.low * 1us} and {now + offset.high * 1us}")
}
```

The bounds widen while no clock answers. Setting the local clock makes every offset jump, which no drift covers, so add the offset to its time instead, or start a new `Voter` when it's set. [demo/clocks.stet](demo/clocks.stet) is a whole program.

## Things to watch for
**Two stuck sources can keep out any number of good ones.** Sources on probation have no say in the value, the row or the grade. So two accepted sources that are stuck on one number outvote every good one that's on probation, and the grade is only `degraded`. To get out of that, take the stuck ones out of service, and take out and return the good ones, so that they no longer need confirming.

**A coarse source can keep a wild reading in.** A reading only has to agree with one member of the majority. If three gauges and a coarse one read 100, and a fifth reads 900 but is within the coarse one's tolerance, all five are accepted. Any value is then graded `disputed`, the fifth is named as likely at fault, and an average would be 260. So a row that averages should ask for `agreeing`. With a rate, an old reading is coarse in the same way.

**A good source that was outvoted can still stay out while the quantity moves.** One other source only confirms it if the quantity has hardly moved since that one's reading. All of the others can't confirm it if only one other group is accepted, if an accepted reading from another group disagrees with it, or if none of theirs is later than its previous one, as happens to a fast source among slow ones. A vote that confirms it in neither way starts the count again. It gets back in once the quantity settles, which a clock's offset may never do, or if you take it out of service and return it, so that it no longer needs confirming.

**A small fault can hide in the margins.** When all of the others confirm a source, their margins count in full. So a source that's still wrong, by less than its own margin plus each of theirs, can serve its probation and be used again. The older their readings and the higher the rate, the larger that fault can be.

**Correcting a source's fast clock can keep it out until the clock catches up.** If it ran a minute fast, within `max_lead`, its reports for the next minute are dated before the reading that's held, so they're ignored. That reading goes stale `max_age` after the first vote that saw it, and the source then has a probation to serve. Taking it out and returning it doesn't shorten the wait, so keep `max_lead` as small as you can.

## What's proved
These hold for any number of sources, and any values, tolerances, rates and times. The steps are those of "How a vote goes".

**The value**
- It's the row's method, applied to the accepted readings within each group and then across the groups. Each method gives exactly its number, and the value lies between the lowest and highest accepted reading.
- A source that's left out, for any reason, has no say. Give it another number, silence it or take it out of service, and as long as it's still left out, that vote has the same value, bounds, row and grade. That goes for several at once, too.
- The row is the first whose conditions all hold, including its limit on the stretched bounds, and there's a value unless it says `no_answer`. The grade is the one in the table above.
- A value from a row with a limit is within that limit of the truth, whenever the truth is within the bounds. A median is always within the bounds.

**Margins and bounds**
- A verdict has a margin just when its reading is fresh and its source is in service, and it's exactly as described above. With no rate, it's the tolerance.
- There are bounds just when a reading was accepted, and they're exactly those of step 3. The low one is never above the high one.
- The truth lies within the bounds, as long as at least half of the groups with an accepted reading have one that's within its margin of the truth. That's for a truth that an `Int` can hold.

**Who is accepted**
- An accepted source is in service, has a fresh reading, and owes no probation. Any other is given the first reason that applies.
- No reading is accepted, or passes, more than `max_age` after the first vote that saw it, even if it's corrected or sent again. That lasts until a vote drops it, or your clock is set back past a later one that a vote kept. A copy that comes after that is a new reading.
- A fresh source is outvoted exactly when step 2 says so. Its verdict names every source that's in a largest majority, and no others.
- When step 1 leaves only two sources, both are accepted. So are all the sources of the last two groups, unless a group disagrees within itself.
- When step 1 leaves three independent sources, one that disagrees with two that agree is outvoted.
- A right reading is never outvoted, even on probation, as long as at least half of the groups that step 1 left have only right readings. A reading is right if it's within its margin of the truth. One that was within its tolerance when taken stays right, if the quantity keeps to its rate and the margin fits in an `Int`.
- Two sources are in one group exactly when a chain of common causes links them. The count of independent sources is the number of groups with an accepted reading.

**The source that's likely at fault**
- A source is named exactly when "Which source to check" says so, and it comes with just the accepted sources that it disagrees with. Their order is only tested.
- It's accepted, and disagrees with at least one other that's accepted. So none is named while every accepted reading is within its margin of the truth. Nothing promises that it's the one that's wrong.
- A source that's left out has no say in which is named, or in who it's said to disagree with, in the same sense as for the value.
- None is named when just two sources, or exactly two groups, are accepted. The table has no say in which is named.

**Service and probation**
- A report or a change of service reaches the source with exactly that name, and changes no other. It fails just when there's no such source, and then changes nothing. The reading that's kept is the one with the latest timestamp, until a vote drops it as future-dated or a return withdraws it.
- Once a vote has seen a reading and not dropped it, no verdict is about an older one, and it never passes again. That lasts until a vote finds the latest such reading more than `max_lead` ahead.
- A source that's taken out of service stays out, through any other calls, until it's returned.
- After that or any other setback, it isn't accepted until `probation_readings` readings in a row have passed. Each has to be reported while the source is in service, be later than the last, and be seen by a vote. With `probation_readings` at 0 that promises nothing, and a later vote may accept a reading that was outvoted.
- Each vote moves a probation exactly as described above, including both ways of confirming a source.
- Probation ends. If each vote is at the time of a newer reading from the source, it's accepted in the vote after its last pass, unless it's outvoted, or it needs confirming and in some vote no one source confirms it.
- An outvoted source is back after exactly its probation, whenever the votes come, if it stays in service and goes on giving fresh, newer readings, all fresh readings are within their margins of the truth, and each vote accepts two other groups, with a reading later than its previous one.

**A return to service**
- Every later verdict is about a reading that was reported after the return, or about none, even with probation off.
- A report that's dated at or before the withdrawn reading is ignored. Until a later one comes, the source isn't judged, and its probation doesn't move. That lasts until a vote finds the withdrawn reading future-dated, or another return withdraws a later one.
- The source needs no confirming, however many votes come before its next reading. If each vote from then on is at the time of a newer reading from it, later than any that it reported before, and none outvotes it, it's on probation for exactly `probation_readings` votes, and then accepted.

So a test signal can still count as a new reading in two ways, and with probation off it can become the value. It may arrive after the return, dated later than the withdrawn reading. Or a vote may drop it as future-dated, before the return or after it, and then it's sent again, or an earlier one is that's later than the last that a vote kept.

**Setting up**
- A configuration is refused exactly when it repeats a source's name, a cause names an unknown source, or the table has one of the faults in step 4. Every source starts in service, with no reading and no probation.
- Nothing overflows, and no index is out of range.

The rules about whole histories are in [proved.stet](proved.stet), those that compare two votes are in [voter_laws.stet](voter_laws.stet), and those about the real quantity are in [truth_laws.stet](truth_laws.stet). The proofs take your tolerances, rate, common causes and timestamps as true, and don't cover running out of memory.

The ranges of the settings are checked at run time. A negative tolerance, amount, limit or count, or a `per` that isn't more than zero, panics where your code builds it, so check any that you read from outside.

## What's only tested
- The defaults of a `Config`, a `Source` and a `Row`.
- Which error a refusal gives, and the name or row in it.
- The wording of decisions, explanations and errors, which lines a decision prints and in what order, and the order of the names in an outvoted verdict and in `disagrees_with`.

Generated histories of up to eight sources, under generated tables and rates, are also compared with a plain model that shares none of the package's code. The timings above were measured by hand, and no test checks them.
