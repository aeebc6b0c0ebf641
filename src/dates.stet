// Dates as people give them, and the months that they may stand for.
//
// A date is compared as the range of months that it allows: one for "2019-03", twelve for "2019",
// and all of them if it was left out. Two dates agree if their ranges share a month.
//
// There are three ways to get a job's months. They differ at the edges, so they can't be swapped.
// - To compare a job's dates with a reply's or another job's, use `Period.possible` and `certain`.
//   "Present" may run on for ever, since an employer may answer after the candidate has left.
//   `certain` takes the latest start and the earliest end, so "2024-06 to 2024" has no month.
// - To count months, as `title_months` and screening do, use `Cover.possible` and `sure`.
//   "Present" stops at `stated_on`, and "2024-06 to 2024" is sure of June.
// - To tell how much of a job a request asked about, use `Stated.months_so_far`. It's
//   `Cover.possible`, except that if `stated_on` is only a year, "present" stops in its January.
import time

// A day is kept so that it can be shown, but only its month is compared.
pub type Date = year(time.Year) | month(time.YearMonth) | day(time.Date)

pub Date is Shown, FromText {
  misfit = "must be a date such as \"2019\", \"2019-03\" or \"2019-03-25\""

  fn text(self) -> Text {
    match self {
      :year(year) => year.zero_pad(4)
      :month(month) => "{month}"
      :day(day) => "{day}"
    }
  }

  fn read(text: Str) -> Date? {
    match text.size {
      4 => :year(try time.Year.of(try text.parse_digits(10)))
      7 => :month(try time.YearMonth.parse(text))
      else => :day(try time.Date.parse(text))
    }
  }
}

pub type End = on(Date) | present

pub End is Shown, FromText {
  misfit = "must be \"present\" or a date such as \"2019\", \"2019-03\" or \"2019-03-25\""

  fn text(self) -> Text {
    match self {
      :on(date) => "{date}"
      :present => "present"
    }
  }

  fn read(text: Str) -> End? {
    if text.equals_no_case_ascii("present") { :present } else { :on(try Date.read(text)) }
  }
}

// Months are counted from January of the year 0.
const last_month = 9999 * 12 + 11
pub type Month = Int where 0 <= it <= last_month

// A range that includes both ends. It's empty if `first` is after `last`.
pub data Months { first: Month, last: Month }

pub Months is Shown {
  fn text(self) -> Text {
    if @first == @last { month_text(@first) } else { "{month_text(@first)} to {month_text(@last)}" }
  }
}

fn month_text(month: Month) -> Text { "{(month / 12).zero_pad(4)}-{(month % 12 + 1).zero_pad(2)}" }

pub const any_month = Months { first: 0, last: last_month }
const no_month = Months { first: last_month, last: 0 }

pub fn Date.months(self) -> Months {
  match self {
    :year(year) => Months { first: year * 12, last: year * 12 + 11 }
    :month(month) => one_month(month.year, month.month)
    :day(day) => one_month(day.year, day.month)
  }
}

fn one_month(year: time.Year, month: time.Month) -> Months {
  number = year * 12 + month - 1
  Months { first: number, last: number }
}

pub fn year_month(month: Month) -> time.YearMonth {
  time.YearMonth { year: month / 12, month: month % 12 + 1 }
}

// "Present" only says that the job hadn't ended when the history was stated. So it agrees with an
// employer who answers later that the candidate has since left.
pub fn End.months(self, stated_on: Date) -> Months {
  match self {
    :on(date) => date.months()
    :present => Months { first: stated_on.months().first, last: last_month }
  }
}

pub fn Months.count(self) -> Size { max(@last - @first + 1, 0) }

pub fn Months.has(self, month: Month) -> Bool { @first <= month <= @last }

// Every month that's before all of these, if there are any.
pub fn Months.before(self) -> Months? { Months { first: 0, last: try Month.of(@first - 1) } }

// Every month that's after all of these, if there are any.
pub fn Months.after(self) -> Months? { Months { first: try Month.of(@last + 1), last: last_month } }

pub fn Months.within(self, other: Months) -> Months {
  Months { first: max(@first, other.first), last: min(@last, other.last) }
}

pub fn Months.overlap(self, other: Months) -> Size { @within(other).count() }

// Whether each of these months is in one of the ranges.
pub fn Months.lie_in(self, ranges: [Months]) -> Bool {
  if @count() == 0 { return true }
  parts = ranges.map(range => range.within(self)).filter(part => part.count() > 0)
  parts.any(part => part.first == @first)
    and parts.any(part => part.last == @last)
    and gaps_between(parts).is_empty()
}

// The runs of these months that are in none of the ranges, earliest first.
pub fn Months.outside(self, ranges: [Months]) -> List<Months> {
  claim every month in @first..=@last { is_in(month, result) or is_in(month, ranges) }

  var runs = List<Months>(), rest = self
  for range in ranges.filter(range => @overlap(range) > 0).sorted_by(range => range.first) {
    // Each month before `rest` is already in a run, or in one of the ranges.
    invariant rest.last == @last
      and every month in @first..rest.first { is_in(month, runs) or is_in(month, ranges) }

    if range.first > rest.first { runs.push(Months { ..rest, last: range.first - 1 }) }
    if range.last >= rest.last { return runs }
    rest.first = max(rest.first, range.last + 1)
  }

  if rest.count() > 0 { runs.push(rest) }
  runs
}

// How many of these months are in at least one of the ranges.
pub fn Months.count_in(self, ranges: [Months]) -> Size {
  claim result == months_in(@first, @last + 1, ranges)

  sorted = ranges.sorted_by(range => range.first)
  var total = 0, next: Int = @first
  for at, range in sorted {
    invariant @first <= next <= max(@first, @last + 1) and total == months_in(@first, next, ranges)
    invariant every month in next..=@last { not is_in(month, sorted[..at]) }

    (first, last) = (max(range.first, next), min(range.last, @last))
    if first > last { continue }
    proof a_run_adds_all_or_none(@first, next, first, ranges)
    proof a_run_adds_all_or_none(@first, first, last + 1, ranges)
    total += last - first + 1
    next = last + 1
  }

  proof a_run_adds_all_or_none(@first, next, @last + 1, ranges)
  total
}

pub spec fn is_in(month: Int, ranges: [Months]) -> Bool {
  any range in ranges { range.first <= month <= range.last }
}

// How many of the months from `from` until just before `to` are in the ranges.
pub spec fn months_in(from: Int, to: Int, ranges: [Months]) -> Int {
  range_list(from, to).count(month => is_in(month, ranges))
}

// How many of them are in the ranges, and in none of `excluded`.
pub spec fn months_only_in(from: Int, to: Int, ranges: [Months], excluded: [Months]) -> Int {
  range_list(from, to).count(month => is_in(month, ranges) and not is_in(month, excluded))
}

pub proof fn more_ranges_add_their_own_months(from: Int, to: Int, known: [Months], more: [Months]) {
  decreases max(to - from, 0)
  claim months_in(from, to, known + more)
    == months_in(from, to, known) + months_only_in(from, to, more, known)

  if from < to { more_ranges_add_their_own_months(from, to - 1, known, more) }
}

proof fn a_run_adds_all_or_none(from: Int, middle: Int, to: Int, ranges: [Months]) {
  require from <= middle

  spec added = months_in(from, to, ranges) - months_in(from, middle, ranges)
  claim if middle <= to and every month in middle..to { is_in(month, ranges) } {
    added == to - middle
  }

  claim if middle <= to and every month in middle..to { not is_in(month, ranges) } { added == 0 }
}

// The runs of months that lie between these ranges and in none of them, earliest first.
pub fn gaps_between(ranges: [Months]) -> List<Months> {
  claim if ranges.size <= 1 { result.is_empty() }
  claim every run: Months {
    if lies_between(run, ranges) {
      any gap in result { gap.first <= run.first and run.last <= gap.last }
    }
  }

  sorted = ranges.filter(range => range.count() > 0).sorted_by(range => range.first)
  earliest = sorted.first() else return []
  var gaps = List<Months>(), reached = earliest.last
  for at, range in sorted {
    invariant every run: Months {
      if lies_between(run, ranges) {
        (any gap in gaps { gap.first <= run.first and run.last <= gap.last })
          or (reached < run.first and every i in 0..at { sorted[i].last < run.first })
      }
    }

    if range.first > reached + 1 {
      gaps.push(Months { first: reached + 1, last: range.first - 1 })
    }

    reached = max(reached, range.last)
  }

  gaps
}

// Whether some ranges come before the run and some after, and none of them meets it.
pub spec fn lies_between(run: Months, ranges: [Months]) -> Bool {
  run.first <= run.last
    and ranges.any(range => range.first <= range.last < run.first)
    and ranges.any(range => run.last < range.first <= range.last)
    and ranges.all(range => range.last < run.first or run.last < range.first)
}

// The smallest difference that the two dates allow, in months.
pub fn Months.distance(self, other: Months) -> Size {
  max(0, max(@first - other.last, other.first - @last))
}

pub proof fn a_year_agrees_with_its_months(month: time.YearMonth, day: time.Date) {
  claim Date.year(month.year).months().distance(Date.month(month).months()) == 0
  claim Date.month(month).months().distance(Date.year(month.year).months()) == 0
  claim Date.year(day.year).months().distance(Date.day(day).months()) == 0
  claim Date.day(day).months().distance(Date.year(day.year).months()) == 0
}

pub proof fn a_year_agrees_with_no_other_month(year: time.Year, month: time.YearMonth) {
  claim if year != month.year {
    Date.year(year).months().distance(Date.month(month).months()) > 0
  }
}

pub proof fn distance_counts_calendar_months(a: time.YearMonth, b: time.YearMonth) {
  claim Date.month(a).months().distance(Date.month(b).months())
    == ((a.year - b.year) * 12 + a.month - b.month).abs()
}

// A time in a job, by the months in which it may have started and ended.
pub data Period { start: Months, end: Months }

pub fn Period.new(start: Date?, end: End?, stated_on: Date) -> Period {
  Period {
    start: if start is some(date) { date.months() } else { any_month },
    end: if end is some(date) { date.months(stated_on) } else { any_month },
  }
}

pub type Edge = start | end

pub fn Period.at(self, edge: Edge) -> Months {
  match edge {
    :start => @start
    :end => @end
  }
}

// The months that may have been worked.
pub fn Period.possible(self) -> Months { Months { first: @start.first, last: @end.last } }

// The months that were worked however the dates are read. For "2019 to 2019" there are none.
pub fn Period.certain(self) -> Months { Months { first: @start.last, last: @end.first } }

// Whether this takes in most of `other`, or a full year of it. A few shared months aren't enough,
// since one job often ends around the time that the next begins.
pub fn Period.covers(self, other: Period) -> Bool {
  certain = other.certain()
  if certain.count() == 0 { return @possible().overlap(other.possible()) > 0 }

  is_enough(@possible().overlap(certain), certain.count())
}

fn is_enough(shared: Int, total: Int) -> Bool { shared * 2 > total or shared >= 12 }

// Whether this covers `other` as well as `known`. Unless it takes in all of `other`, the months
// that `known` accounts for don't count.
pub fn Period.covers_apart_from(self, other: Period, known: Period) -> Bool {
  if not @covers(other) { return false }
  certain = other.certain()
  shared = @possible().within(certain)
  if shared.count() == certain.count() { return true }

  @distance(known) > 0
    and is_enough(
      shared.count() - shared.overlap(known.possible()),
      certain.count() - certain.overlap(known.possible()),
    )
}

pub fn Period.coincides_with(self, other: Period) -> Bool { @covers(other) or other.covers(self) }

pub fn Period.has_year(self) -> Bool { @start.is_year() or @end.is_year() }

fn Months.is_year(self) -> Bool { @count() == 12 }

// Whether the two coincide whether their years are read early or late.
pub fn Period.must_coincide_with(self, other: Period) -> Bool {
  theirs = other.extremes()
  @extremes().all(ours => theirs.all(one => ours.coincides_with(one)))
}

// The ways to read each year as the first or the last month that keeps the dates in order.
fn Period.extremes(self) -> [Period; 4] {
  (early_start, late_start) = @start.extremes(@possible())
  (early_end, late_end) = @end.extremes(@possible())
  shortest = Period { start: late_start, end: early_end }
  [
    if shortest.possible().count() > 0 {
      shortest
    } else {
      Period { start: early_start, end: early_end }
    },
    Period { start: early_start, end: early_end },
    Period { start: late_start, end: late_end },
    Period { start: early_start, end: late_end },
  ]
}

fn Months.extremes(self, allowed: Months) -> (Months, Months) {
  if not @is_year() { return (self, self) }
  Months { first, last } = @within(allowed)
  (Months { first, last: first }, Months { first: last, last })
}

// Whether this may have started before `other`, or else with it and have ended first.
pub fn Period.may_precede(self, other: Period) -> Bool {
  (@start.first, @end.first) < (other.start.last, other.end.first)
}

// Whether the two have more than one month in common, however any years are read.
pub fn Period.is_held_with(self, other: Period) -> Bool { @certain().overlap(other.certain()) > 1 }

// Whether the two aren't held at once, and this may start no earlier and may end no earlier. It
// can't start after its end, even if the start is only a year.
pub fn Period.follows(self, other: Period) -> Bool {
  not @is_held_with(other)
    and other.start.first <= min(@start.last, @end.last)
    and other.end.first <= @end.last
}

// Whether this is the earlier job in a promotion to `other`, even if both start in one year.
pub fn Period.is_promoted_to(self, other: Period) -> Bool {
  other.follows(self) and @end.last < other.end.first
}

// Whether this follows `other`, with no more than so many months between them.
pub fn Period.continues(self, other: Period, months: Size) -> Bool {
  @start.first - other.end.last - 1 <= months and @follows(other)
}

pub fn Period.starts_with(self, other: Period, months: Size) -> Bool {
  @start.distance(other.start) <= months
}

pub fn Period.ends_with(self, other: Period, months: Size) -> Bool {
  @end.distance(other.end) <= months
}

// Whether this may lie in `other`, apart from so many months at either end.
pub fn Period.may_lie_in(self, other: Period, months: Size) -> Bool {
  other.start.first - @start.last <= months and @end.first - other.end.last <= months
}

pub fn Period.distance(self, other: Period) -> Int {
  @start.distance(other.start) + @end.distance(other.end)
}

// The rules on a report measure its dates with the functions above, so these pin them down.
pub proof fn a_day_counts_as_its_month(day: time.Date, month: time.YearMonth) {
  claim if (day.year, day.month) == (month.year, month.month) {
    Date.day(day).months() == Date.month(month).months()
  }
}

pub proof fn a_year_is_as_far_as_its_nearest_month(year: time.Year, month: time.YearMonth) {
  claim if month.year > year {
    Date.year(year).months().distance(Date.month(month).months())
      == (month.year - year - 1) * 12 + month.month
  }

  claim if month.year < year {
    Date.year(year).months().distance(Date.month(month).months())
      == (year - month.year) * 12 + 1 - month.month
  }
}

pub proof fn present_agrees_with_later_ends(stated_on: time.YearMonth, end: time.YearMonth) {
  claim End.present.months(:month(stated_on)).distance(Date.month(end).months())
    == max(0, (stated_on.year - end.year) * 12 + stated_on.month - end.month)
}

pub proof fn a_period_has_its_own_dates(start: Date, end: Date, stated_on: Date) {
  claim Period.new(start, :on(end), stated_on)
    == Period { start: start.months(), end: end.months() }
  claim Period.new(start, :on(end), stated_on).has_year() == (start is :year(_) or end is :year(_))
  claim Period.new(start, :on(end), stated_on).certain()
    == Months { first: start.months().last, last: end.months().first }
}

// Whether these months are one way to read the period's dates.
pub spec fn Period.allows(self, worked: Months) -> Bool {
  @start.first <= worked.first <= @start.last
    and @end.first <= worked.last <= @end.last
    and worked.first <= worked.last
}

// The shortest way to read a period, which starts as late as any can.
spec fn Period.shortest(self) -> Months {
  first = min(@start.last, @end.last)
  Months { first, last: max(first, @end.first) }
}

pub proof fn held_at_once_is_on_every_reading(a: Period, one: Months, b: Period, other: Months) {
  require a.allows(one), b.allows(other)
  claim if a.is_held_with(b) { one.overlap(other) > 1 }
  claim if not a.is_held_with(b) {
    a.allows(a.shortest()) and b.allows(b.shortest()) and a.shortest().overlap(b.shortest()) <= 1
  }
}

pub proof fn following_is_on_some_reading(a: Period, one: Months, b: Period, other: Months) {
  require a.allows(one), b.allows(other)
  claim if other.first <= one.first and other.last <= one.last {
    a.follows(b) == not a.is_held_with(b)
  }

  claim if a.follows(b) {
    b.start.first <= a.shortest().first and b.end.first <= a.end.last
  }
}

// The months that a start and an end take in on some reading of their years, and on every reading.
pub data Cover { possible: Months, sure: Months }

// "Present" ends in the month `present`. No reading ends before it starts, so "2024-06 to 2024" is
// sure of June, though `Period.certain` has no month for it.
pub fn Cover.new(start: Date, end: End, present: Month) -> Cover {
  starts = start.months()
  ends = if end is :on(date) { date.months() } else { Months { first: present, last: present } }
  possible = Months { first: starts.first, last: ends.last }
  common = Months { first: min(starts.last, ends.last), last: max(starts.first, ends.first) }
  Cover { possible, sure: common.within(possible) }
}

// The same for dates in a case, where "present" may be any month that `stated_on` allows. A blank
// date allows every month on its side, and then none is sure.
pub fn Cover.as_of(stated_on: Date, start: Date?, end: End?) -> Cover {
  from: Date = start else :year(0)
  to: End = end else :on(:year(9999))
  early = Cover.new(from, to, stated_on.months().first)
  late = Cover.new(from, to, stated_on.months().last)
  is_blank = start is none or end is none
  Cover {
    possible: late.possible,
    sure: if is_blank { no_month } else { early.sure.within(late.sure) },
  }
}

// Whether these months are one way to read a start and an end, in a screening period.
spec fn is_reading(worked: Months, start: Date, end: End, present: Month) -> Bool {
  worked.first <= worked.last and start.months().has(worked.first) and match end {
    :on(date) => date.months().has(worked.last)
    :present => worked.last == present
  }
}

// The rules on screening measure dates with `Cover.new`, so this pins it down.
pub proof fn a_cover_is_by_its_readings(start: Date, end: End, present: Month, month: Month) {
  spec cover = Cover.new(start, end, present)
  claim cover.possible.has(month) == any worked: Months {
    is_reading(worked, start, end, present) and worked.has(month)
  }

  claim cover.sure.has(month)
    == (cover.possible.has(month) and every worked: Months {
      if is_reading(worked, start, end, present) { worked.has(month) }
    })

  // The longest reading, the earliest and the latest.
  spec (earliest, latest) = (
    Months { first: cover.possible.first, last: cover.sure.last },
    Months { first: cover.sure.first, last: cover.possible.last },
  )
  prove if cover.possible.has(month) {
    is_reading(cover.possible, start, end, present)
      and is_reading(earliest, start, end, present)
      and is_reading(latest, start, end, present)
  }
}

// The rules on titles measure dates with `Cover.as_of`, so this pins it down. However a blank is
// filled, and whichever month of `stated_on` is the present, it has allowed for that.
pub proof fn a_cover_allows_for_what_is_unknown(
  stated_on: Date,
  present: Month,
  start: Date,
  end: End,
  month: Month,
) {
  require stated_on.months().has(present)

  spec known = Cover.new(start, end, present)
  claim if stated_on is not :year(_) {
    Cover.as_of(stated_on, start, end).possible.has(month) == known.possible.has(month)
      and Cover.as_of(stated_on, start, end).sure.has(month) == known.sure.has(month)
  }

  claim if Cover.as_of(stated_on, start, end).sure.has(month) { known.sure.has(month) }
  claim if known.possible.has(month) {
    Cover.as_of(stated_on, start, end).possible.has(month)
      and Cover.as_of(stated_on, none, end).possible.has(month)
      and Cover.as_of(stated_on, start, none).possible.has(month)
      and Cover.as_of(stated_on, none, none).possible.has(month)
  }

  claim not Cover.as_of(stated_on, none, end).sure.has(month)
    and not Cover.as_of(stated_on, start, none).sure.has(month)
    and not Cover.as_of(stated_on, none, none).sure.has(month)
}
