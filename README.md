# voter
This Stet package picks one value from redundant sensors, clocks or feeds, any of which can fail. You write a table that changes the voting method as sources go stale, disagree or are taken out of service. Each vote gives a value, bounds on the truth, a quality grade, and the reason for every source that was left out.

## Running a vote
Add the package to a program with `stet add PATH/TO/voter acme/voter`, and put this in its src/main.stet:

```stet
import acme/voter { Config, Rate, Row, Source, Voter }

fn main() {
  var pressure = Voter(Config {
    sources: ["a", "b", "c", "d"].map(name => Source { name, tolerance: 5, max_age: 2s }),
    common_causes: [["a", "b"]],  // These two share a power supply.
    rate: Rate { amount: 150, per: 1s },  // The pressure never moves faster than this.
    rows: [
      Row { min_independent: 3, method: :median },
      Row { min_independent: 2, agreement: :agreeing, method: :average },
      Row { min_independent: 2, agreement: :disagreeing, method: :highest },
      Row { method: :no_answer },
    ],
  })

  now = Clock.now()
  pressure.report("a", 800, now)
  pressure.report("b", 802, now - 3s)
  pressure.report("c", 804, now)
  pressure.report("d", 950, now)

  decision = pressure.vote(now)
  Console.print("{decision}")
  if decision.value is some(value) {
    Console.print("{value} kPa, {decision.grade.name}")
  } else {
    Console.print("no pressure to go by, so shut down")
  }
}
```

That prints:

    802 by average, degraded (row 1: 2 healthy, 2 independent, bounds 795 to 809)
      b: read 802, stale at 3s old (the limit is 2s)
      d: read 950, outvoted by a, c
    802 kPa, degraded

Here b's reading is too old and d's is outvoted. That leaves two independent sources that agree, so row 1 averages them. Rows are counted from 0, and the first that fits is used. [demo/main.stet](demo/main.stet) follows four gauges through several faults.

Values are any `Int`, so pick a unit that's fine enough, such as millivolts. The package reads no clock, so you date each reading by when it was measured, and pass the time to each vote.

| Call | What it does |
|-|-|
| `Voter(config)` | It starts every source in service, with no reading and no probation. It fails on a repeated or unknown source name, or a faulty table. |
| `report(source, value, at)` | It records the source's latest reading. |
| `vote(now)` | It returns a `Decision`. A source that has dropped out serves a probation, which only votes move along, so vote at least as often as your sources report. |
| `take_out_of_service(source)` | It leaves a source out, whatever it reports, until it's returned. |
| `return_to_service(source)` | It starts the source's probation. It does nothing to a source that's in service. |

| A `Source` has | Meaning |
|-|-|
| `tolerance` | This is how far a correct reading can be from the truth when it's taken. Don't pad it for lag, which the rate covers. |
| `max_age` | A reading that's older than this is stale. |
| `max_lead`, 0s by default | A reading may be dated this far ahead of the vote. Raise it for a source with a clock of its own. |
| `probation_readings`, 3 by default | It takes this many good readings in a row to get back in. 0 turns probation off, and then a later vote may use a reading that was outvoted. |

A `Decision` has the `value` if there is one, the `bounds` if any reading was accepted, the `grade`, the `row` and its `method`, the `situation` that the row fitted, and `likely_at_fault` if it names a source to check. Its `verdicts` give each source's `reading`, `margin`, `status` and `probation`, and each prints as a line of explanation.

Sources that a chain of common causes links form one **group,** and count as one independent source.

| Grade | Meaning |
|-|-|
| `full` | Two or more groups agree, and no source was left out. |
| `degraded` | Two or more groups agree, but some source was left out. |
| `unconfirmed` | One group is left, and its readings agree. |
| `disputed` | The accepted readings don't all agree. |
| `unavailable` | The row gave no answer. |

## Choosing a rate
A fresh reading's **margin** is its source's tolerance, plus what the quantity could change at the `rate` between its timestamp and the vote, in either direction, rounded up. **Two readings agree** if they differ by no more than the sum of their margins. At 150 per second, a gauge with a tolerance of 5 has a margin of 5 as it reports, and 155 after a second, so a slow gauge isn't blamed for its lag. The default rate is no change.

Give the fastest that the quantity can really change, even in an upset. Take it from the physics if you can, or else find the steepest slope in your logs and add some to spare. Half a unit per second is `Rate { amount: 1, per: 2s }`.

- **If the rate is too low,** healthy slow sources are outvoted while the quantity moves, and the bounds may miss the truth.
- **If it's too high,** the bounds are wider than they need be, and a larger fault can hide in a margin.

`full` only says that the readings agree, which old ones easily do, and methods such as `average` and `highest` can follow an old reading to far outside the bounds. If the value has to be close, give its row a limit, as in `Row { min_independent: 2, max_width: 50, method: :median }`, and put what to do otherwise in the rows below.

## What's proved
These hold for any number of sources, and any values, tolerances, rates and times. A reading is **right** if it's within its margin of the truth.

**The package follows its rules.** That covers the calls, groups, grades and margins above, and under [The fine points](#the-fine-points), each step of a vote, which tables are refused, which reports are taken, how a probation moves and which source is named. A call reaches only the source with exactly that name, and if there's none, it fails and changes nothing. Nothing overflows, and no index is out of range.

**The value can be trusted this far.**
- It lies between the lowest and highest accepted reading.
- A source that's left out has no say. Change or silence any such sources, and as long as they're still left out, that vote has the same value, bounds, row, grade and `likely_at_fault`.
- The truth lies within the bounds, if an `Int` can hold it and at least half of the groups with an accepted reading have a right one.
- A median is within the bounds. A value from a row with a limit is within that limit of the truth, whenever the truth is within the bounds.

**Blame is limited.**
- When only two sources are left to compare, both are accepted. So are all the sources of the last two groups, unless a group disagrees within itself.
- When three independent sources are compared, one that disagrees with two that agree is outvoted.
- A right reading is never outvoted, even on probation, as long as at least half of the groups that are compared have only right readings. One that was within its tolerance when taken stays right, if the quantity keeps to its rate and the margin fits in an `Int`.
- A source that's named as likely at fault is accepted, and disagrees with another that's accepted. So none is named while every accepted reading is right.

**Old readings stay out.**
- Once a vote has kept a reading, no verdict is about an older one, and it never passes again, until a vote lifts [that cutoff](#which-reports-are-taken).
- No reading is accepted, or passes, more than `max_age` after the first vote that saw it, even if it's corrected or sent again. That lasts until a vote drops it, or your clock is set back past a later one that a vote kept.
- After a return to service, every verdict is about a reading that was reported since, or about none, even with probation off.

**A probation is served in full, and it ends.**
- After any setback, a source isn't accepted until `probation_readings` readings in a row have passed, each one later than the last and reported while it was in service.
- If each vote is at the time of a newer reading from the source, it's accepted in the vote after its last pass, unless it's outvoted, or it needs confirming and in some vote no one source confirms it.
- An outvoted source is back after exactly its probation, whenever the votes come, if it stays in service and goes on giving fresh, newer readings, all fresh readings are right, and each vote accepts two other groups, with a reading later than its previous one.
- A returned source is back after exactly its probation, with no confirming, however many votes come before its next reading. From then on, each vote has to be at the time of a reading that's later than any it reported before, and none may outvote it.

The proofs take your tolerances, rate, common causes and timestamps as true, and don't cover running out of memory.

## What's only tested
- The defaults of a `Config`, a `Source` and a `Row` are only tested.
- So is which error a refusal gives, and the name or row in it.
- So is the wording of decisions, explanations and errors, which lines a decision prints and in what order, and the order of the names in an outvoted verdict and in `disagrees_with`.

Generated histories of up to eight sources, under generated tables and rates, are also compared with a plain model that shares none of the package's code.

Speed was only measured by hand. A vote's time and memory grow with the square of the number of sources. Three take about a microsecond, and a thousand about 3 ms, or 5 ms if they disagree.

## Things to watch for
**A tiny step back in your clock can put every source on probation.** With the default `max_lead`, a vote that comes a millisecond before the latest readings finds them all future-dated. So allow a little lead.

**A new `Voter` forgets who was out of service or on probation.** It trusts every source, even one that's sending a test signal, so take them out again after a restart.

**A report that's sent twice can undo its correction.** If a source reports 900 and corrects it to 100, a second copy of the 900 is taken as another correction.

**A test signal can still count after a return,** and with probation off it can become the value. It may arrive after the return, dated later than the withdrawn reading. Or a vote may drop it as future-dated, before the return or after it, and then it's sent again, or an earlier one is that no cutoff keeps out.

**Correcting a source's fast clock can keep it out until the clock catches up.** If it ran a minute fast, within `max_lead`, its reports for the next minute are older than the reading that's held, so they're ignored. That reading goes stale, and the source then has a probation to serve. Taking it out and returning it doesn't shorten the wait, so keep `max_lead` no larger than you need.

**Two stuck sources can keep out any number of good ones.** Two accepted sources that are stuck on one number outvote every good one that's on probation, and the grade is only `degraded`. To get out of that, take the stuck ones out of service, and take out and return the good ones.

**A coarse source can keep a wild reading in,** and so can an old reading with a wide margin. If three gauges and a coarse one read 100, and a fifth reads 900 but is within the coarse one's tolerance, all five are accepted. Any value is then graded `disputed`, and the fifth is named as likely at fault, but an average would be 260. So a row that averages should ask for `agreeing`.

**A good source that was outvoted can stay out while the quantity moves.** One source only confirms it if the quantity has hardly moved since that one's reading. All of the others can't if only one other group is accepted, if one of them disagrees with it, or if it's a fast source among slow ones. It gets back in once the quantity settles, which a clock's offset may never do, or if you take it out and return it.

**A small fault can hide in the margins.** A source that's still wrong, by less than its own margin plus each of the others', can be confirmed by all of them and used again. The older their readings and the higher the rate, the larger that fault can be.

**A setting that's out of range panics** where your code builds it. That's a negative tolerance, amount, limit or count, or a `per` that isn't more than zero, so check any that you read from outside.

## The fine points
### How a vote goes
1. **Sources are set aside** if they're `out_of_service`, `stale`, `future_dated` or `on_probation`, or have `no_reading`. A reading's age counts from its timestamp, or from the first vote that saw it if that's earlier. A verdict has a margin just when its reading is fresh and its source is in service.
2. **The rest are compared.** A majority is readings that agree and come from more than half of the groups, and at least two. If there is one, a fresh reading that agrees with no member of the largest majority, or of one that ties with it, is `outvoted`, even on probation, and its verdict names those members. Those left are `accepted`, or healthy.
3. **The accepted readings give the bounds.** Each reaches its margin either side of its number, and a group reaches as far as any of its readings. With k as half of the groups, rounded up, `low` is the k-th lowest of their lows, and `high` is the k-th highest of their highs. A margin or a bound stops at the end of the range of `Int`.
4. **The first row that fits chooses the method.** It's `median`, `average`, `no_answer`, or the cautious extreme that suits your quantity, `lowest` or `highest`.
5. **The method is applied** to the numbers as reported, within each group and then across the groups, so each group has the same weight. The value isn't moved to fit the bounds.

### The table
A row can ask for at least `min_independent` groups and `min_healthy` sources, and that they're `agreeing` (every pair) or `disagreeing`.

It can also limit the high bound minus the low to `max_width`, once they're stretched to take in the value that the row's own method would give. Such a row never fits without bounds, so it needn't ask for a number of sources. The decision's `bounds` and the situation's `width` aren't stretched, and `Row.fits(situation)` goes by that plain width, so it can say yes of a row that a vote passes over.

The table has to end with `Row { method: :no_answer }`. It's refused if that row is repeated, or if any other would answer with no sources or is left nothing to fit by the rows before it. An earlier row only counts for that if it has no limit, or both have one, its own is at least as large, and its method is `median`, `no_answer` or the later row's.

### Which reports are taken
Each source holds one reading. An older report is ignored, and one with the same timestamp replaces it as a correction, which neither restarts its age nor counts again toward probation.

A source can lose its reading in two ways. A vote **drops** a future-dated reading, and keeps any other. A return to service **withdraws** the reading, whether it was reported before or while the source was out, so that a test signal is neither used nor held against it. The source then has `no_reading`, and its probation doesn't move, until another report is taken. So that an old one can't be sent again, a report is ignored if it's dated at or before either of two cutoffs.
- One is the latest reading that a vote kept.
- The other is the reading that was last withdrawn.

A vote lifts a cutoff that it finds more than `max_lead` ahead, as when your clock is set back or a test signal had a bad date, and that reading then counts as dropped. A reading that was dropped and is sent again is a new one.

### Probation
Probation follows being outvoted, stale, future-dated or out of service, and another such setback starts it again. A new reading passes if a vote finds it fresh and no majority outvotes it. The source is used again from the vote after its last pass.

A source that was outvoted also has to be confirmed in each vote, in one of two ways, or its count goes back to 0. Taking it out of service and returning it ends that need.
- **By one source.** An accepted reading from another group differs from it by no more than its own margin plus the other's tolerance.
- **By all of the others.** Readings from at least two other groups are accepted, it agrees with every accepted reading from another group, and one of those is dated later than its previous reading. That's the last earlier one that a vote kept.

### Which source to check
A gauge that starts to drift makes votes `disputed` before it's outvoted. So when the accepted readings disagree, `likely_at_fault` may give one `source`, and every accepted source that it `disagrees_with`, in the order that they were given.

    103 by median, disputed (row 0: 3 healthy, 3 independent, bounds 98 to 108)
      c: read 112, likely at fault, disagrees with a

**It's a hint of where to look first, and it may be wrong.** Here a read 100 and b 103, and it could be those two that have drifted. The named source is still accepted and starts no probation, and each vote names afresh.

It's the accepted source that disagrees with accepted readings from the most groups, counting its own. Of several, it's the one that's furthest from what `median` would give, whatever the table says. None is named if that's a tie too, or if just two sources or exactly two groups are accepted, since nothing says which of the two is wrong.

### Voting on clocks
A time of day never stands still, so report each clock's **offset from the local clock,** dated by the local clock, as [demo/clocks.stet](demo/clocks.stet) does. The offset only moves as the local clock drifts, so the drift is the rate. In microseconds, 100 parts per million is `Rate { amount: 100, per: 1s }`. A tolerance covers that clock's own error, and half of the round trip to it.

Setting the local clock makes every offset jump, which no drift covers. So add the offset to its time instead, or start a new `Voter` when it's set.

## Working on the package
[voter.stet](voter.stet) has the calls, and rules/ has the rules with their claims. The claims about whole votes are in [voter_laws.stet](voter_laws.stet), those about the real quantity are in [truth_laws.stet](truth_laws.stet), and those about whole histories begin in [proved.stet](proved.stet). [NOTES.md](NOTES.md) lists the rules that must always hold, and a few smaller ones that aren't given here.
