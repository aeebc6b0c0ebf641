// Compares a job's title with those on its records.
import ./cases { Tolerances }
import ./dossiers { Dossier }
import ./entries { Received, Stated }
import ./finding_rules { grades_title, has_title, is_fair, is_graded_as, is_title_finding }
import ./findings { Finding, Verdict, unconfirmed }
import ./rules { gives }
import ./sharing { Shared }
import ./silence
import ./tenure { Shortfall }

// `on_dates` has the findings on the job's dates.
pub fn compare_title(dossier: Dossier, on_dates: [Finding], shortfall: Shortfall?) -> Finding {
  Dossier { stated, records, shared, tolerances, .. } = dossier
  title = by_records(stated, records, shared, tolerances).unless(awaited_answer(dossier, on_dates))
  with_shortfall(title, shortfall, tolerances)
}

// The stated title may have been held in the months that nobody has answered for, even if they're
// few enough to be harmless. A year can hide some, though the dates agree.
fn awaited_answer(dossier: Dossier, on_dates: [Finding]) -> Text? {
  period = dossier.stated.period
  dated = dossier.records.filter(record => record.has_dates())
  has_open_months = on_dates.any(finding => finding.verdict == :unconfirmed)
    or not period.certain().lie_in(dated.map(record => record.given_months()))
    or period.has_year()
    or dated.any(record => record.period.has_year())
  if has_open_months {
    silence.excuse(dossier.waiting, period.possible())
  } else {
    silence.dated_excuse(dossier.waiting, period.possible())
  }
}

// A job that spans promotions may be stated under any title that was held in it.
fn by_records(
  stated: Stated,
  records: [Received],
  shared: Shared,
  tolerances: Tolerances,
) -> Finding {
  proved require records.all(record => record.is_record())
  claim is_title_finding(result, stated, records, shared, tolerances)
  claim result.stated == stated.job.title and result.absence is none
  claim if records.any(record => record.has_title_of(stated)) { not result.verdict.is_discrepancy }
  claim if has_title(stated, records) { result.reported is not none }
  claim if not shared.title and not records.is_empty() {
    grades_title(result.verdict, stated, records, tolerances)
  }

  claim if result.verdict.is_discrepancy { result.reported is not none }
  claim if records.all(record => record.reply.given_title() is none) {
    result.verdict == :unconfirmed
  }

  titles = titles_on(records)
  same = side_by_side(stated, titles)
  if titles.is_empty() { return same.left_unconfirmed("not given") }

  // A record with a blank date may be of another job. So it can't overrule the title on one with
  // both dates, or make up for one that the client requires.
  complete = records.filter(record => record.has_both_dates())
  has_dated_title = complete.any(record => record.reply.given_title() is not none)
  is_contradicted = has_dated_title and (shared.has_own_title or not shared.dated_title)
  if records.any(record => record.has_title_of(stated)) {
    needs_both_dates = is_contradicted or (tolerances.requires_title and not complete.is_empty())
    if needs_both_dates and not complete.any(record => record.has_title_of(stated)) {
      return Finding { ..same, verdict: :unconfirmed, note: "its record leaves a date out" }
    }

    if same.reported == stated.job.title { return same }
    note = if titles.size > 1 { "one of the titles held" } else { "an equivalent title" }
    return Finding { ..same, verdict: :harmless, note }
  }

  if shared.title and not shared.has_own_title and not is_contradicted {
    // Only a promotion explains why a record has lost this job's title.
    note = if not shared.promotion {
      "no job that shares a record follows this one"
    } else if has_dated_title and not shared.dated_promotion {
      "the next job's record leaves a date out"
    } else if not shared.listed_titles.is_empty() {
      own = titles.filter(title => shared.listed_titles.has(title)).join(", then ")
      return Finding {
        ..same,
        verdict: :unconfirmed,
        reported: own,
        note: "{sharing.listed_apart}",
      }
    } else {
      return unconfirmed(:title, stated.job.title, "the record's title is for another stated job")
    }

    return Finding { ..same, verdict: :unconfirmed, note: "{note}" }
  }

  different = Finding { ..same, verdict: title_verdict(tolerances), note: "a different title" }
  if shared.title {
    return different.unless("another record is shared with another stated job")
  }

  is_incomplete = records.any(record => record.has_dates() and record.title is none)
  if is_incomplete { different.unless("another record leaves the title out") } else { different }
}

// Shows the records' titles, but leaves the job's unconfirmed for this reason.
pub fn without_comparing(dossier: Dossier, reason: Str) -> Finding {
  claim result.field == :title and result.verdict == :unconfirmed and is_fair(result, dossier)
  claim (result.reported is none) != dossier.replies.any(one => gives(one.reply, :title))

  titles = titles_on(dossier.records)
  note = if titles.is_empty() { "not given" } else { reason }
  side_by_side(dossier.stated, titles).left_unconfirmed(note)
}

// Each title that the records give, once, in the order of their starts.
fn titles_on(records: [Received]) -> List<Text> {
  claim result.is_empty() == records.all(record => record.reply.given_title() is none)

  var titles = Set<Text>()
  for record in records.sorted_by(record => record.period.start.first) {
    if record.reply.given_title() is some(title) { titles.add(title) }
  }

  titles.keys()
}

// The two versions of the title, before anything is found against it.
fn side_by_side(stated: Stated, titles: [Text]) -> Finding {
  reported: Text? = if titles.is_empty() { none } else { titles.join(", then ") }
  Finding { field: :title, verdict: :agrees, stated: stated.job.title, reported }
}

// Makes a title that a record has a difference after all, if it was held too briefly.
fn with_shortfall(take title: Finding, shortfall: Shortfall?, tolerances: Tolerances) -> Finding {
  claim (result.field, result.stated, result.reported, result.absence)
    == (title.field, title.stated, title.reported, title.absence)
  claim if shortfall is some(brief) {
    is_graded_as(result.verdict, brief, tolerances)
  } else {
    result.verdict == title.verdict
  }

  brief = shortfall else return title
  note = "held for {brief.months.with_noun("month", "months")}"
  Finding { ..title, verdict: title_verdict(tolerances), note }.unless(brief.excuse)
}

fn title_verdict(tolerances: Tolerances) -> Verdict {
  match tolerances.different_title {
    :minor => :minor
    :major => :major
  }
}
