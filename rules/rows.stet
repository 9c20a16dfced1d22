// The user's table, which chooses a method from what's left of the sources.

import ./methods { Method }

// What's left once the excluded sources have been set aside. `is_agreed` says that every two of
// the healthy sources agree, so it's true when there are fewer than two. `width` is the high bound
// minus the low, if there are bounds.
pub data Situation { healthy: Size, independent: Size, is_agreed: Bool, width: u64? = none }

// How far outside the bounds each method's value would be. A median never is.
pub data Overshoot { average: u64 = 0, lowest: u64 = 0, highest: u64 = 0 }

fn Overshoot.by(self, method: Method) -> u64 {
  match method {
    :average => @average
    :lowest => @lowest
    :highest => @highest
    :median | :no_answer => 0
  }
}

pub type Agreement = agreeing | disagreeing | either

pub type WidthLimit = Int where it >= 0

// A row fits if at least this many sources are left, they agree or disagree as it says, and the
// bounds are within its limit, if it has one.
pub data Row {
  min_independent: Size = 0,
  min_healthy: Size = 0,
  agreement: Agreement = :either,
  // The most that the high bound may be above the low, once they're stretched to take in the value
  // that this row would give. With no bounds, such a row doesn't fit.
  max_width: WidthLimit? = none,
  method: Method,
}

// A situation has no value in it, so this tries any limit on the bounds before they're stretched.
pub fn Row.fits(self, situation: Situation) -> Bool {
  claim result
    == not (situation.independent < @min_independent
      or situation.healthy < @min_healthy
      or (@agreement == :agreeing and not situation.is_agreed)
      or (@agreement == :disagreeing and situation.is_agreed)
      or (@max_width is not none and situation.width is none)
      or (@max_width is some(limit) and situation.width is some(width) and i128(width) > limit))

  has_enough = situation.independent >= @min_independent and situation.healthy >= @min_healthy
  has_enough and @allows_width(situation.width) and match @agreement {
    :agreeing => situation.is_agreed
    :disagreeing => not situation.is_agreed
    :either => true
  }
}

fn Row.allows_width(self, width: u64?) -> Bool {
  limit = @max_width else return true
  width is some(known) and known <= u64(limit)
}

internal fn Row.fits_stretched(self, situation: Situation, overshoot: Overshoot) -> Bool {
  @fits(situation) and match (@max_width, situation.width) {
    (some(limit), some(width)) => i128(width) + overshoot.by(@method) <= limit
    else => true
  }
}

// If the earlier rows leave this one no situation, returns the position by which they've taken all.
fn Row.hidden_behind(self, earlier: [Row]) -> Size? {
  claim (result is none) == can_be_chosen(self, earlier)

  // A row that fits a situation fits it with more sources or narrower bounds too, so only the least
  // need trying.
  agreed = @least_situation(true)
  disputed = @least_situation(false)
  overshoot = @worst_for_other_methods()
  var behind = 0
  if @fits_stretched(agreed, overshoot) {
    behind = try earlier.find_where(row => row.fits_stretched(agreed, overshoot))
  }

  if @fits_stretched(disputed, overshoot) {
    behind = max(behind, try earlier.find_where(row => row.fits_stretched(disputed, overshoot)))
  }

  behind
}

// This row's value is within the bounds, and every other that can be is beyond any limit.
fn Row.worst_for_other_methods(self) -> Overshoot {
  far = u64.max_value()
  Overshoot {
    average: if @method == :average { 0 } else { far },
    lowest: if @method == :lowest { 0 } else { far },
    highest: if @method == :highest { 0 } else { far },
  }
}

// The fewest sources and groups that this row can be chosen for, which may be more than it asks
// for, with the widest bounds that it allows.
fn Row.least_situation(self, is_agreed: Bool) -> Situation {
  claim result.is_possible()

  implied = if not is_agreed { 2 } else if @max_width is not none { 1 } else { 0 }
  healthy = max(max(@min_healthy, @min_independent), implied)
  widest = if @max_width is some(limit) { u64(limit) } else { u64.max_value() }
  Situation {
    healthy,
    independent: max(@min_independent, min(healthy, 1)),
    is_agreed,
    width: if healthy > 0 { widest } else { none },
  }
}

// Rows are numbered from 0.
pub type TableError = no_last_resort | answers_from_nothing(Size) | hidden(HiddenRow)
pub data HiddenRow { row: Size, behind: Size }

TableError is Shown {
  fn text(self) -> Text {
    match self {
      :no_last_resort => "the table has to end with a no_answer row that has no conditions"
      :answers_from_nothing(row) => "row {row} gives a value, so it has to ask for a source"
      :hidden(hidden) =>
        "row {hidden.row} is never used, since row {hidden.behind} or an earlier one fits first"
    }
  }
}

const last_resort = Row { method: :no_answer }
const nothing_left = Situation { healthy: 0, independent: 0, is_agreed: true }

pub type Table { pub readonly rows: List<Row> }
  claim @rows.last() == last_resort
  claim every row in @rows { row.method == :no_answer or not row.fits(nothing_left) }

pub fn Table.new(rows: [Row]) -> Table fails TableError {
  claim succeeds == is_sound(rows)
  claim if succeeds { result.rows == rows }

  if rows.last() != last_resort { fail :no_last_resort }
  for at, row in rows {
    if row.method != :no_answer and row.fits(nothing_left) { fail :answers_from_nothing(at) }

    if row == last_resort and not rows[..at].has(row) { continue }

    // Rows in the wrong order would silently vote by a weaker method than their author meant.
    if row.hidden_behind(rows[..at]) is some(behind) { fail :hidden(HiddenRow { row: at, behind }) }
  }

  Table { rows: copy rows }
}

pub fn Table.has_a_limit_on(self, method: Method) -> Bool {
  @rows.any(row => row.method == method and row.max_width is not none)
}

// Returns the position of the first row that fits.
pub fn Table.choose(self, situation: Situation, overshoot: Overshoot) -> Size {
  claim never panics
  claim result < @rows.size and @rows[result].fits_stretched(situation, overshoot)
  claim every row in @rows[..result] { not row.fits_stretched(situation, overshoot) }

  @rows.find_where(row => row.fits_stretched(situation, overshoot))
    else panic("the last row always fits")
}

// Each group has a source, each source has a group, it takes two to disagree, and it takes one to
// have bounds.
pub spec fn Situation.is_possible(self) -> Bool {
  @independent <= @healthy
    and (@healthy == 0 or @independent > 0)
    and (@is_agreed or @healthy >= 2)
    and (@width is none) == (@healthy == 0)
}

spec fn can_be_chosen(row: Row, earlier: [Row]) -> Bool {
  any situation: Situation {
    any overshoot: Overshoot {
      situation.is_possible()
        and row.fits_stretched(situation, overshoot)
        and every other in earlier { not other.fits_stretched(situation, overshoot) }
    }
  }
}

// One last resort has to be there, whether or not the other rows leave it anything.
pub spec fn is_sound(rows: [Row]) -> Bool {
  rows.last() == last_resort and every at, row in rows {
    (row.method == :no_answer or not row.fits(nothing_left))
      and (can_be_chosen(row, rows[..at]) or (row == last_resort and not rows[..at].has(row)))
  }
}
