// The user's table, which chooses a method from what's left of the sources.

import ./methods { Method }

// What's left once the excluded sources have been set aside. `is_agreed` says that every two of
// the healthy sources agree, so it's true when there are fewer than two. `width` is the high bound
// minus the low, if there are bounds.
pub data Situation { healthy: Size, independent: Size, is_agreed: Bool, width: u64? = none }

pub type Agreement = agreeing | disagreeing | either

pub type WidthLimit = Int where it >= 0

// A row fits if at least this many sources are left, they agree or disagree as it says, and the
// bounds are within its limit, if it has one.
pub data Row {
  min_independent: Size = 0,
  min_healthy: Size = 0,
  agreement: Agreement = :either,
  // The most that the high bound may be above the low, once they're stretched to take in the value
  // that this row would give. With no bounds, such a row doesn't fit.
  max_width: WidthLimit? = none,
  method: Method,
}

// A situation has no value in it, so this tries any limit on the bounds before they're stretched.
pub fn Row.fits(self, situation: Situation) -> Bool {
  claim result
    == not (situation.independent < @min_independent
      or situation.healthy < @min_healthy
      or (@agreement == :agreeing and not situation.is_agreed)
      or (@agreement == :disagreeing and situation.is_agreed)
      or (@max_width is not none and situation.width is none)
      or (@max_width is some(limit) and situation.width is some(width) and i128(width) > limit))

  @suits(situation) and @allows_width(situation.width)
}

// Every condition but the limit.
fn Row.suits(self, situation: Situation) -> Bool {
  has_enough = situation.independent >= @min_independent and situation.healthy >= @min_healthy
  has_enough and match @agreement {
    :agreeing => situation.is_agreed
    :disagreeing => not situation.is_agreed
    :either => true
  }
}

fn Row.allows_width(self, width: u64?) -> Bool {
  limit = @max_width else return true
  width is some(known) and known <= u64(limit)
}

// If the earlier rows leave this one no situation, returns the position by which they've taken all.
fn Row.hidden_behind(self, earlier: [Row]) -> Size? {
  claim (result is none) == can_be_chosen(self, earlier)

  // A row that fits a situation fits it with more sources or narrower bounds too, so only the least
  // need trying.
  agreed = @least_situation(true)
  disputed = @least_situation(false)

  // Either situation is a witness, if the row fits it and no earlier row covers it.
  proof the_worst_gaps_will_do(self, earlier, agreed)
  proof the_worst_gaps_will_do(self, earlier, disputed)

  var behind = 0
  if @fits(agreed) {
    behind = try earlier.find_where(row => row.covers(self, agreed))
  }

  if @fits(disputed) {
    behind = max(behind, try earlier.find_where(row => row.covers(self, disputed)))
  }

  behind
}

// Whether this row fits wherever `later` fits with that width. Some other method's value could be
// any distance away, and then no limit is large enough.
fn Row.covers(self, later: Row, situation: Situation) -> Bool {
  (@method == later.method or not @method.can_leave_the_bounds() or @max_width is none)
    and @fits(situation)
}

// The fewest sources and groups that this row can be chosen for, which may be more than it asks
// for, with the widest bounds that it allows.
fn Row.least_situation(self, is_agreed: Bool) -> Situation {
  claim result.is_possible()

  implied = if not is_agreed { 2 } else if @max_width is not none { 1 } else { 0 }
  healthy = max(max(@min_healthy, @min_independent), implied)
  widest = if @max_width is some(limit) { u64(limit) } else { u64.max_value() }
  Situation {
    healthy,
    independent: max(@min_independent, min(healthy, 1)),
    is_agreed,
    width: if healthy > 0 { widest } else { none },
  }
}

// Rows are numbered from 0.
pub type TableError = no_last_resort | answers_from_nothing(Size) | hidden(HiddenRow)
pub data HiddenRow { row: Size, behind: Size }

TableError is Shown {
  fn text(self) -> Text {
    match self {
      :no_last_resort => "the table has to end with a no_answer row that has no conditions"
      :answers_from_nothing(row) => "row {row} gives a value, so it has to ask for a source"
      :hidden(hidden) =>
        "row {hidden.row} is never used, since row {hidden.behind} or an earlier one fits first"
    }
  }
}

const last_resort = Row { method: :no_answer }
const nothing_left = Situation { healthy: 0, independent: 0, is_agreed: true }

pub type Table { pub readonly rows: List<Row> }
  claim @rows.last() == last_resort
  claim every row in @rows { row.method == :no_answer or not row.fits(nothing_left) }

pub fn Table.new(rows: [Row]) -> Table fails TableError {
  claim succeeds == is_sound(rows)
  claim if succeeds { result.rows == rows }

  if rows.last() != last_resort { fail :no_last_resort }
  for at, row in rows {
    if row.method != :no_answer and row.fits(nothing_left) { fail :answers_from_nothing(at) }

    if row == last_resort and not rows[..at].has(row) { continue }

    // Rows in the wrong order would silently vote by a weaker method than their author meant.
    if row.hidden_behind(rows[..at]) is some(behind) { fail :hidden(HiddenRow { row: at, behind }) }
  }

  Table { rows: copy rows }
}

// Returns the position of the first row that fits. A row's limit is tried on what `stretched_width`
// gives for the row's method, and not on the situation's own width.
pub fn Table.choose(self, situation: Situation, stretched_width: pure fn(Method) -> u64?) -> Size {
  claim never panics
  claim result < @rows.size
    and @rows[result].fits(Situation { ..situation, width: stretched_width(@rows[result].method) })
  claim every row in @rows[..result] {
    not row.fits(Situation { ..situation, width: stretched_width(row.method) })
  }

  // A width takes a pass over the readings, so it's only worked out when a limit needs it, and
  // once.
  var worked_out: [u64??; Method.all.size] = [none; Method.all.size]
  for at, row in @rows {
    invariant every method: Method {
      if worked_out[Int(method)] is some(width) { width == stretched_width(method) }
    }

    if not row.suits(situation) { continue }
    if row.max_width is none { return at }
    width = worked_out[Int(row.method)] else stretched_width(row.method)
    if row.allows_width(width) { return at }
    worked_out[Int(row.method)] = some(width)
  }

  panic("the last row always fits")
}

// Each group has a source, each source has a group, it takes two to disagree, and it takes one to
// have bounds.
pub spec fn Situation.is_possible(self) -> Bool {
  @independent <= @healthy
    and (@healthy == 0 or @independent > 0)
    and (@is_agreed or @healthy >= 2)
    and (@width is none) == (@healthy == 0)
}

// Some vote would reach this row and use it. `gaps` has how far each method's value could be
// outside the bounds.
spec fn can_be_chosen(row: Row, earlier: [Row]) -> Bool {
  any situation: Situation {
    any gaps: Gaps {
      situation.is_possible()
        and row.fits_with(situation, gaps)
        and every other in earlier { not other.fits_with(situation, gaps) }
    }
  }
}

type Gaps = [u64; Method.all.size]

spec fn Row.fits_with(self, situation: Situation, gaps: Gaps) -> Bool {
  gap = if @method is :median | :no_answer { 0 } else { gaps[Int(@method)] }
  @fits(situation)
    and if @max_width is some(limit) and situation.width is some(width) { width + gap <= limit }
}

// A row has its best chance when its own value is within the bounds, and every other is far
// outside.
proof fn the_worst_gaps_will_do(row: Row, earlier: [Row], situation: Situation) {
  require situation.is_possible()
  claim if row.fits(situation) and every other in earlier { not other.covers(row, situation) } {
    can_be_chosen(row, earlier)
  }

  // With those gaps, fitting is just what `fits` and `covers` test.
  gaps = worst_gaps_for(row)
  prove row.fits_with(situation, gaps) == row.fits(situation)
  prove every other in earlier {
    other.fits_with(situation, gaps) == other.covers(row, situation)
  }
}

spec fn worst_gaps_for(row: Row) -> Gaps {
  var gaps: Gaps = [u64.max_value(); Method.all.size]
  gaps[Int(row.method)] = 0
  gaps
}

// One last resort has to be there, whether or not the other rows leave it anything.
pub spec fn is_sound(rows: [Row]) -> Bool {
  rows.last() == last_resort and every at, row in rows {
    (row.method == :no_answer or not row.fits(nothing_left))
      and (can_be_chosen(row, rows[..at]) or (row == last_resort and not rows[..at].has(row)))
  }
}
