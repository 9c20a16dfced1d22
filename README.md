# voter
A Stet package that picks one value from redundant sensors, clocks or feeds. Your table changes the voting method as sources go stale, disagree or are taken out of service. Each vote gives a value, a quality grade, the row that was used, and the reason for every exclusion.

Add it to a program with `stet add PATH/TO/voter acme/voter`, and then:

```stet
import acme/voter { Config, Row, Source, Voter }

fn main() {
  var pressure = Voter(Config {
    sources: ["a", "b", "c", "d"].map(name => Source { name, tolerance: 5, max_age: 2s }),
    common_causes: [["a", "b"]],  // These two share a power supply.
    rows: [
      Row { min_independent: 3, method: :median },
      Row { min_independent: 2, agreement: :agreeing, method: :average },
      Row { min_independent: 2, agreement: :disagreeing, method: :highest },
      Row { method: :no_answer },
    ],
  })

  now = Clock.now()
  pressure.report("a", 800, now)
  pressure.report("b", 802, now - 3s)
  pressure.report("c", 804, now)
  pressure.report("d", 950, now)

  decision = pressure.vote(now)
  Console.print("{decision}")
  if decision.value is some(value) {
    Console.print("{value} kPa, {decision.grade.name}")
  } else {
    Console.print("no pressure to go by, so shut down")
  }
}
```

That prints:

    802 by average, degraded (row 1: 2 healthy, 2 independent)
      b: read 802, stale at 3s old (the limit is 2s)
      d: read 950, outvoted by a, c
    802 kPa, degraded

[demo/main.stet](demo/main.stet) follows four gauges through several faults.

## The calls
| Call | What it does |
|-|-|
| `Voter(config)` | Fails on a repeated or unknown source name, or a faulty table. |
| `report(source, value, at)` | Records a reading, unless the source has reported a later one. |
| `vote(now)` | Returns a `Decision`, and moves each probation along. |
| `take_out_of_service(source)` | Leaves a source out, whatever it reports. |
| `return_to_service(source)` | Starts its probation. |

Values are any `Int`, so pick a unit that's fine enough, such as millivolts. The package reads no clock. A vote's time and memory grow with the square of the number of sources. Three take under a microsecond, and a thousand about 3 ms.

| A `Source` has | Meaning |
|-|-|
| `tolerance` | How far a correct reading can be from the truth. **Two sources agree if they differ by no more than the sum of their tolerances.** |
| `max_age` | An older reading is stale. |
| `max_lead`, 0s by default | How far ahead of the vote a reading may be dated. Raise it for a source with a clock of its own. |
| `probation_readings`, 3 by default | How many good readings in a row it takes to get back in. 0 turns probation off. |

A `Decision` has the `value` if there is one, the `grade`, the `row` (counted from 0) and its `method`, the `situation` that the row fitted, and `verdicts`. Each source's verdict has its `reading`, `status` and `probation`, and prints as a line of explanation.

## How a vote goes
1. **Sources are set aside** if they're `out_of_service`, `stale`, `future_dated` or `on_probation`, or have `no_reading`.
2. **The rest are compared.** Sources with a common cause form one group. A majority is readings that agree and come from more than half of the groups, and at least two. If there is one, a reading that agrees with no member of any majority is `outvoted`. Those left are `accepted`, or healthy.
3. **The first row that fits chooses the method.** A row can ask for at least `min_independent` groups and `min_healthy` sources, and that they're `agreeing` (every pair) or `disagreeing`. The table has to end with `Row { method: :no_answer }`. It's refused if a row would answer with no sources, or is hidden by one earlier row.
4. **The method is applied** within each group and then across the groups, so each group has the same weight. It's `median`, `average`, `no_answer`, or the cautious extreme that suits your quantity, `lowest` or `highest`.

| Grade | Meaning |
|-|-|
| `full` | Two or more groups agree, and no source was left out. |
| `degraded` | The same, but some source was left out. |
| `unconfirmed` | One group is left, and its readings agree. |
| `disputed` | The accepted readings don't all agree. |
| `unavailable` | The row gave no answer. |

**Probation** follows being outvoted, stale, future-dated or out of service, and another such setback starts it again. A new reading passes if it's fresh and no majority outvotes it. After being outvoted, it also has to agree with an accepted source from another group, or the count goes back to 0. If none is left to confirm a source that you've repaired, take it out of service and return it. A source is used again from the vote after its last pass.

[NOTES.md](NOTES.md) has the finer points, and the choices that were made where the spec is silent.

## What's proved
- An accepted source is in service, has a fresh reading, and owes no probation.
- The value depends only on the accepted sources and the table, and lies between the lowest and highest accepted reading. A source that's set aside in step 1 can't change it by changing who else is accepted.
- Sources that are listed under one cause are in one group, and the count of independent sources is the number of groups with an accepted reading.
- When only two sources remain, both are accepted. So are all the sources of the last two groups, unless a group disagrees within itself.
- In step 2, a reading that's within its tolerance of the truth is accepted, as long as that's true of every reading in at least half of the groups. Of three independent sources, one that disagrees with two that agree is left out.
- A setback puts the count of passed readings back to 0, and a vote adds at most one, only for a newer reading.
- The row is the first that fits, and there's a value unless it says `no_answer`. The grade is `full` or `degraded` exactly when there's a value, it rests on two groups or more, and all accepted readings agree.
- No sum overflows and no index is out of range, for any values, tolerances or times.

## What's only tested
These are checked by examples, and by comparing generated histories with a plain model:
- that each method gives exactly the right number, and that a row's conditions mean what's said above
- which of the other grades is given
- exactly who is outvoted in cases other than those above, and that one outvoted number gives the same value as another
- that probation ends, and when it needs a confirming source
- that a report or a change of service reaches the source that it names, and which reading is kept as the latest
- that unrelated sources stay in separate groups

The refusal of a faulty configuration, and the wording of explanations, are tested by examples.
