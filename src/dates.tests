fn date(text: Str) -> Date { Date.read(text) else panic("not a date") }

fn period(start: Str, end: Str) -> Period {
  Period.new(Date.read(start), End.read(end), date("2027-01"))
}

test "a date is shown as it was given" {
  text = each("2019", "0019", "2019-03", "2020-02-29", "9999-12", "present")
  expect End.read(text) is some(end) and "{end}" == text
}

test "what isn't a date is refused" {
  expect End.read(each("", "19", "+019", "2019-3", "2019-13", "2019-02-29", "03/2019", "now"))
    is none
  expect Date.read("present") is none
}

test "a year is as far from a month as its nearest month is" {
  year = date("2019").months()
  expect year.distance(date(each("2019-01", "2019-12", "2019-12-31", "2019")).months()) == 0
  expect year.distance(date(each("2018-12", "2020-01", "2020", "2018")).months()) == 1
  expect year.distance(date("2020-07").months()) == 7
}

test "present agrees with any end from the month that it was stated" {
  present = End.present.months(date("2027-01-07"))
  expect present.distance(date(each("2027-01-01", "2027", "2031-05", "9999")).months()) == 0
  expect present.distance(date("2026-10").months()) == 3
}

test "a period covers most of another, or a year of it" {
  expect period("2015-01", "2020-12").covers(period("2016-01", "2016-03"))
  expect period("2015-01", "2020-12").covers(period("2020-08", "2021-04"))
  expect not period("2015-01", "2020-12").covers(period("2020-08", "2021-05"))
  expect period("2015-01", "2020-12").covers(period("2020-01", "present"))
  expect not period("2015-01", "2020-12").covers(period("2020-02", "present"))
}

test "periods that only meet at a changeover don't coincide" {
  expect not period("2015", "2018").coincides_with(period("2018", "2021"))
  expect not period("2015-01", "2018-06").coincides_with(period("2018-06", "2021-01"))
}

test "vague or missing dates coincide with whatever they allow" {
  expect period("2018", "2018").coincides_with(period("2018-11", "2018-12"))
  expect period("", "").coincides_with(period("2018-11", "2018-12"))
  expect not period("2019-01", "").coincides_with(period("2018-11", "2018-12"))
}

type FewMonths = Int where 0 <= it <= 20

test "the gaps are exactly the uncovered months between ranges" (
  ends: List<(FewMonths, FewMonths)>,
) {
  ranges = ends.map(((first, last)) => Months { first, last })
  gaps = gaps_between(ranges)
  covered = List
    .filled_by(21, month => month)
    .filter(month => ranges.any(range => range.first <= month <= range.last))
  for month in 0..=20 {
    is_between = covered.any(other => other < month) and covered.any(other => other > month)
    expect gaps.count(gap => gap.first <= month <= gap.last)
      == if is_between and not covered.has(month) { 1 } else { 0 }
  }
}

test "months lie in some ranges just if each of them is in one" (
  ends: List<(FewMonths, FewMonths)>,
  first: FewMonths,
  last: FewMonths,
) {
  ranges = ends.map(((from, to)) => Months { first: from, last: to })
  expect Months { first, last }.lie_in(ranges)
    == every month in first..=last { ranges.any(range => range.first <= month <= range.last) }
}

test "the months outside some ranges are those that are in none, each once" (
  ends: List<(FewMonths, FewMonths)>,
  first: FewMonths,
  last: FewMonths,
) {
  ranges = ends.map(((from, to)) => Months { first: from, last: to })
  runs = Months { first, last }.outside(ranges)
  for month in 0..=20 {
    is_outside = first <= month <= last and not ranges.any(range => range.has(month))
    expect runs.count(run => run.has(month)) == if is_outside { 1 } else { 0 }
  }
}

test "a month is counted once, however many ranges have it" (
  ends: List<(FewMonths, FewMonths)>,
  first: FewMonths,
  last: FewMonths,
) {
  ranges = ends.map(((from, to)) => Months { first: from, last: to })
  var found = Set<Int>()
  for (from, to) in ends {
    for month in max(from, first)..=min(to, last) { found.add(month) }
  }

  expect Months { first, last }.count_in(ranges) == found.size
}

// The months that may be covered, and those that surely are, if the present is 2027-03.
fn covered(start: Str, end: Str) -> (Text, Text) {
  last = End.read(end) else panic("not a date")
  cover = Cover.new(date(start), last, date("2027-03").months().last)
  shown = [cover.possible, cover.sure].map(one => if one.count() == 0 { "" } else { "{one}" })
  (shown[0], shown[1])
}

test covered {
  "2024-03-31", "2024-06-01" => ("2024-03 to 2024-06", "2024-03 to 2024-06")
  "2024", "2025"             => ("2024-01 to 2025-12", "2024-12 to 2025-01")
  "2024", "2024"             => ("2024-01 to 2024-12", "")
  "2024-06", "2024"          => ("2024-06 to 2024-12", "2024-06")
  "2024", "2024-06"          => ("2024-01 to 2024-06", "2024-06")
  "2026", "present"          => ("2026-01 to 2027-03", "2026-12 to 2027-03")
  "2027", "present"          => ("2027-01 to 2027-03", "2027-03")
  "2027-04", "present"       => ("", "")
}

// The same for the dates in a case, where an empty text is a blank.
fn covered_as_of(stated_on: Str, start: Str, end: Str) -> (Text, Text) {
  cover = Cover.as_of(date(stated_on), Date.read(start), End.read(end))
  shown = [cover.possible, cover.sure].map(one => if one.count() == 0 { "" } else { "{one}" })
  (shown[0], shown[1])
}

test covered_as_of {
  "2027-03-09", "2026-07", "present" => ("2026-07 to 2027-03", "2026-07 to 2027-03")
  "2027", "2026-07", "present"       => ("2026-07 to 2027-12", "2026-07 to 2027-01")
  "2027", "2027", "present"          => ("2027-01 to 2027-12", "")
  "2027", "2024", "2025"             => ("2024-01 to 2025-12", "2024-12 to 2025-01")
  "2027-03", "", "present"           => ("0000-01 to 2027-03", "")
  "2027-03", "2026-07", ""           => ("2026-07 to 9999-12", "")
}
