// Compares a job's title with those on its records.
//
// `compare_title` goes through each thing that can be found of a title, in order. Just two rules
// lie outside it, since they apply to every part of a job: those of second_jobs.stet and
// doubts.stet.
import ./cases { Tolerances }
import ./dossiers { Dossier }
import ./entries { Received, Stated }
import ./finding_rules { grades_title, has_title, is_fair, is_plain, judges_title }
import ./findings { Finding, Verdict, unconfirmed }
import ./rules { gives }
import ./sharing { OtherTitle }
import ./silence
import ./tenure { Shortfall }

const not_given = "not given"
pub const listed_apart = "the next job has a record of its own"

// `on_dates` has the findings on the job's dates, and `shortfall` is from tenure.stet.
pub fn compare_title(dossier: Dossier, on_dates: [Finding], shortfall: Shortfall?) -> Finding {
  proved require shortfall is none or has_title(dossier.stated, dossier.replies)
  claim result.field == :title and result.absence is none and is_fair(result, dossier)
  claim judges_title(result, dossier, shortfall)
  claim if has_title(dossier.stated, dossier.replies) { result.reported is not none }
  claim if is_plain(dossier) and shortfall is none {
    grades_title(result.verdict, dossier.stated, dossier.replies, dossier.tolerances)
  }

  Dossier { stated, records, shared, tolerances, .. } = dossier
  titles = titles_on(records)
  shown = side_by_side(stated, titles)
  if titles.is_empty() { return shown.left_unconfirmed(not_given) }
  if shortfall is some(brief) {
    note = "held for {brief.months.with_noun("month", "months")}"
    return as_difference(shown, note, tolerances).unless(brief.excuse)
  }

  if records.any(record => record.has_title_of(stated)) { return held(titles, dossier) }
  if shared.title is :anothers(other) and not has_firm_title(dossier) {
    return before_promotion(titles, other, dossier)
  }

  as_difference(shown, "a different title", tolerances).unless(excuse(dossier, on_dates))
}

// Shows the records' titles, but leaves the job's unconfirmed for this reason.
pub fn without_comparing(dossier: Dossier, reason: Str) -> Finding {
  claim result.field == :title and result.verdict == :unconfirmed and is_fair(result, dossier)
  claim (result.reported is none) != dossier.replies.any(one => gives(one.reply, :title))

  titles = titles_on(dossier.records)
  note = if titles.is_empty() { not_given } else { reason }
  side_by_side(dossier.stated, titles).left_unconfirmed(note)
}

// One of the records has the title. A job that spans promotions may be stated under any that was
// held in it.
fn held(titles: [Text], dossier: Dossier) -> Finding {
  Dossier { stated, records, tolerances, .. } = dossier
  shown = side_by_side(stated, titles)

  // A record with a blank date may be of another job. So it can't overrule the title on one with
  // both dates, or make up for one that the client requires.
  needs_both_dates =
    has_firm_title(dossier) or (tolerances.requires_title and dossier.has_both_dates())
  if needs_both_dates
      and not records.any(one => one.has_both_dates() and one.has_title_of(stated)) {
    return shown.left_unconfirmed("its record leaves a date out")
  }

  if shown.reported == stated.job.title { return shown }
  note = if titles.size > 1 { "one of the titles held" } else { "an equivalent title" }
  Finding { ..shown, verdict: :harmless, note }
}

// The records give another stated job's title. Only a promotion explains why they've lost this
// one's, and then they have no version of it to show.
fn before_promotion(titles: [Text], other: OtherTitle, dossier: Dossier) -> Finding {
  stated = dossier.stated
  shown = side_by_side(stated, titles)
  if other.promotion == :nothing {
    return shown.left_unconfirmed("no job that shares a record follows this one")
  }

  if other.promotion == :blank_date and has_dated_title(dossier) {
    return shown.left_unconfirmed("the next job's record leaves a date out")
  }

  own = titles.filter(title => other.listed_apart.has(title))
  if not own.is_empty() {
    return side_by_side(stated, own).left_unconfirmed(listed_apart)
  }

  unconfirmed(:title, stated.job.title, "the record's title is for another stated job")
}

// Says why a title that none of the records has may still be true, if it may.
fn excuse(dossier: Dossier, on_dates: [Finding]) -> Text? {
  claim if is_plain(dossier) and dossier.records.all(one => one.title is not none) {
    result is none
  }

  if dossier.shared.title is not :own { return "another record is shared with another stated job" }
  if dossier.records.any(record => record.has_dates() and record.title is none) {
    return "another record leaves the title out"
  }

  awaited_answer(dossier, on_dates)
}

// The stated title may have been held in the months that nobody has answered for, even if they're
// few enough to be harmless. A year can hide some, though the dates agree.
fn awaited_answer(dossier: Dossier, on_dates: [Finding]) -> Text? {
  period = dossier.stated.period
  dated = dossier.records.filter(record => record.has_dates())
  has_open_months = on_dates.any(finding => finding.verdict == :unconfirmed)
    or not period.certain().lie_in(dated.map(record => record.given_months()))
    or period.has_year()
    or dated.any(record => record.period.has_year())
  if has_open_months {
    silence.excuse(dossier.waiting, period.possible())
  } else {
    silence.dated_excuse(dossier.waiting, period.possible())
  }
}

fn has_dated_title(dossier: Dossier) -> Bool {
  dossier.records.any(one => one.has_both_dates() and one.reply.given_title() is not none)
}

// Whether a record with both dates gives a title, which can't be put down to another job.
fn has_firm_title(dossier: Dossier) -> Bool {
  is_anothers = dossier.shared.title is :anothers(other) and other.basis == :both_dates
  not is_anothers and has_dated_title(dossier)
}

// Each title that the records give, once, in the order of their starts.
fn titles_on(records: [Received]) -> List<Text> {
  claim result.is_empty() == records.all(record => record.reply.given_title() is none)

  var titles = Set<Text>()
  for record in records.sorted_by(record => record.period.start.first) {
    if record.reply.given_title() is some(title) { titles.add(title) }
  }

  prove if titles.is_empty() { records.all(record => record.reply.given_title() is none) }
  titles.keys()
}

// The two versions of the title, before anything is found against it.
fn side_by_side(stated: Stated, titles: [Text]) -> Finding {
  reported: Text? = if titles.is_empty() { none } else { titles.join(", then ") }
  Finding { field: :title, verdict: :agrees, stated: stated.job.title, reported }
}

fn as_difference(take title: Finding, note: Str, tolerances: Tolerances) -> Finding {
  verdict: Verdict = match tolerances.different_title {
    :minor => :minor
    :major => :major
  }

  Finding { ..title, verdict, note: "{note}" }
}
