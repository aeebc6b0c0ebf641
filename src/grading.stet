// Compares one stated job with the replies that were paired with it.
import ./cases { Tolerances }
import ./dates { Edge, Months }
import ./entries { Received, Stated }
import ./finding_rules {
  agrees_on, dated_records, denies_no_open_month, grades_title, has_close, has_no_break, has_title,
  is_as_written, is_break, is_graded, is_graded_as, is_title_finding, is_unexcused, is_within,
  open_months_are_spared, settles_dates, spares_open_months,
}
import ./findings { Field, Finding, Verdict, unconfirmed, verdict_for }
import ./rules { gives }
import ./sharing { Shared }
import ./silence { Pending }
import ./tenure { Shortfall }

pub fn examine(
  stated: Stated,
  replies: [Received],
  shared: Shared,
  shortfall: Shortfall?,
  tolerances: Tolerances,
) -> List<Finding> {
  proved require shortfall is none or has_title(stated, replies)
  claim if replies.all(one => one.reply.outcome.is_silence) {
    result.size == 1 and result[0].field == :employer and result[0].verdict == :unconfirmed
  }

  claim every finding in result {
    if finding.verdict.is_discrepancy { finding.reported is not none }
  }

  // No month is denied while a request about it is open.
  claim result.all(finding => denies_no_open_month(finding, stated, replies, tolerances))

  // The job can't be verified unless a record gives both dates.
  claim if not replies.any(one => gives(one.reply, :start) and gives(one.reply, :end)) {
    result.any(
      finding => finding.field != :title and finding.verdict is :unconfirmed | :minor | :major
    )
  }

  // Records of other jobs don't verify it for want of a title.
  claim if shared.is_for_others and not replies.any(one => gives(one.reply, :title)) {
    result[0].field == :employer and result[0].verdict is not :agrees | :harmless
  }

  claim every finding in result {
    if finding.field == :employer and finding.verdict.is_discrepancy {
      shared.is_denied or not replies.any(one => one.is_record())
    }
  }

  // A field that no record gives is unconfirmed.
  claim every finding in result {
    if finding.field is :start | :end | :title
        and not replies.any(one => gives(one.reply, finding.field)) {
      finding.verdict == :unconfirmed
    }
  }

  // A date agrees if any record's does.
  claim every finding in result {
    if replies.any(one => agrees_on(one, stated, finding.field)) { finding.verdict == :agrees }
  }

  // The dates are only settled if each is close to that of a record with both or is a changeover,
  // and the records leave no long break.
  claim if settles_dates(result) {
    (shared.dated_start or has_close(:start, stated, replies, tolerances))
      and (shared.dated_end or has_close(:end, stated, replies, tolerances))
  }

  claim if settles_dates(result) { has_no_break(stated, dated_records(replies), tolerances) }

  // Unless it's waived, the title is only settled if a record has it.
  claim if replies.any(one => one.is_record()) {
    result.last() is some(title) and is_title_finding(title, stated, replies, shared, tolerances)
  }

  // A title that a record has is only a difference if it was held too briefly.
  claim if shortfall is none and replies.any(one => one.is_record() and one.has_title_of(stated)) {
    result.all(finding => finding.field != :title or not finding.verdict.is_discrepancy)
  }

  claim every finding in result {
    if finding.field == :title and shortfall is some(brief) {
      finding.reported is not none and is_graded_as(finding.verdict, brief, tolerances)
    }
  }

  claim every finding in result { is_as_written(finding, stated, replies) }
  claim if replies.any(one => one.is_record()) { rules.has_every_part(result) }

  // Once everyone has answered, nothing is excused.
  claim if silence.all_answered(stated, replies)
      and not (shared.start or shared.end or shared.title or shared.is_for_others) {
    result.all(finding => {
      (finding.field == :title and shortfall is not none)
        or is_unexcused(finding, stated, replies, tolerances)
    })
  }

  records = replies.filter(received => received.is_record())
  waiting = silence.pending(stated, replies, shared.months, tolerances.harmless_months)
  job_excuse = silence.excuse(waiting, stated.period.possible())
  prove if silence.all_answered(stated, replies) { records == replies and job_excuse is none }
  if records.is_empty() {
    employer = without_records(stated, replies, waiting, tolerances)
    proof open_months_are_spared([employer], stated, replies, waiting, tolerances)
    return [employer]
  }

  start = compare_date(:start, stated, records, waiting, tolerances)
  end = compare_date(:end, stated, records, waiting, tolerances)
  has_complete = records.any(record => record.has_both_dates())
  var found: List<Finding> = [
    if shared.is_for_others {
      beside_others(stated, replies, shared.is_denied, tolerances)
    } else {
      compare_employer(stated, records)
    },
    if shared.start {
      as_changeover(start, has_complete and not shared.dated_start)
    } else {
      start
    },
    if shared.end { as_changeover(end, has_complete and not shared.dated_end) } else { end },
  ]

  dated = records.filter(record => record.has_dates())
  has_settled_ends = found.all(finding => finding.verdict is :agrees | :harmless)
  found.append(compare_continuity(stated, dated, waiting, has_settled_ends, tolerances))

  // The stated title may have been held in the months that nobody has answered for, even if they're
  // few enough to be harmless. A year can hide some, though the dates agree.
  has_open_months = found.any(finding => finding.verdict == :unconfirmed)
    or not stated.period.certain().lie_in(dated.map(record => record.given_months()))
    or stated.period.has_year()
    or dated.any(record => record.period.has_year())
  title_excuse = if has_open_months {
    job_excuse
  } else {
    silence.dated_excuse(waiting, stated.period.possible())
  }

  // The dates keep their findings, since a year agrees with its months whichever record gives it.
  if found.all(finding => finding.verdict is :agrees | :harmless)
      and edge_on_blank(stated, records, shared, tolerances) is some(edge) {
    note = "only a record with a blank date bears out the {edge.name}"
    found.push(unconfirmed(:continuity, "no break", note))
  }

  prove if settles_dates(found) {
    (shared.dated_start or has_close(:start, stated, replies, tolerances))
      and (shared.dated_end or has_close(:end, stated, replies, tolerances))
  }

  prove if silence.all_answered(stated, replies)
      and not (shared.start or shared.end or shared.is_for_others) {
    found.all(finding => is_unexcused(finding, stated, replies, tolerances))
  }

  title = compare_title(stated, records, shared, tolerances).unless(title_excuse)
  spec others = found
  found.push(with_shortfall(title, shortfall, tolerances))
  prove if settles_dates(found) { settles_dates(others) }
  proof open_months_are_spared(found, stated, replies, waiting, tolerances)
  found
}

fn without_records(
  stated: Stated,
  replies: [Received],
  waiting: [Pending],
  tolerances: Tolerances,
) -> Finding {
  claim spares_open_months(result, stated, waiting)

  denial = replies.first_where(received => received.reply.outcome == :no_record)
    else return unconfirmed(:employer, stated.job.company(), "no answer")

  verdict: Verdict = match tolerances.no_record {
    :unverified => :unconfirmed
    :minor => :minor
    :major => :major
  }

  Finding {
    field: :employer,
    verdict,
    stated: stated.job.company(),
    reported: "no record at {denial.reply.employer}",
    absence: dates.any_month,
  }.unless(silence.excuse(waiting, stated.period.possible()))
}

// The employer's finding for a job whose records are all of other jobs.
fn beside_others(
  stated: Stated,
  replies: [Received],
  is_denied: Bool,
  tolerances: Tolerances,
) -> Finding {
  claim result.field == :employer and is_as_written(result, stated, replies)
  claim if result.verdict.is_discrepancy { is_denied and result.reported is not none }
  claim denies_no_open_month(result, stated, replies, tolerances)
  claim result.verdict is not :agrees | :harmless or replies.any(one => gives(one.reply, :title))

  if is_denied {
    rest = replies.filter(one => not one.is_record())
    waiting = silence.pending(stated, rest, false, tolerances.harmless_months)
    return without_records(stated, rest, waiting, tolerances)
  }

  // With no title to leave unconfirmed, the records would verify the job.
  records = replies.filter(one => one.is_record())
  if records.all(record => record.reply.given_title() is none) {
    return unconfirmed(:employer, stated.job.company(), sharing.for_others)
  }

  compare_employer(stated, records)
}

// The records were paired by company, so their names can only differ harmlessly.
fn compare_employer(stated: Stated, records: [Received]) -> Finding {
  claim result.field == :employer and result.verdict is :agrees | :harmless
  claim result.stated == stated.job.company()

  var companies = Set<Text>()
  for record in records { companies.add(record.reply.company()) }
  company = stated.job.company()
  reported = companies.keys().join(", ")
  if reported == company {
    return Finding { field: :employer, verdict: :agrees, stated: company, reported }
  }

  has_agency =
    stated.job.agency is not none or records.any(record => record.reply.client is not none)
  note = if has_agency { "placed by an agency" } else { "another name for the company" }
  Finding { field: :employer, verdict: :harmless, stated: company, reported, note }
}

table field_of(edge: Edge) -> Field {
  :start => :start
  :end   => :end
}

// One side's version of a start or an end.
data Version { text: Text, months: Months }

fn stated_version(edge: Edge, stated: Stated) -> Version {
  match edge {
    :start => Version { text: "{stated.job.start}", months: stated.period.start }
    :end => Version { text: "{stated.job.end}", months: stated.period.end }
  }
}

fn reported_version(edge: Edge, record: Received) -> Version? {
  match edge {
    :start => Version { text: "{try record.reply.start}", months: record.period.start }
    :end => Version { text: "{try record.reply.end}", months: record.period.end }
  }
}

// The months that the candidate claims beyond the employer's date, if any.
fn excess_of(edge: Edge, ours: Months, theirs: Months) -> Months? {
  match edge {
    :start if ours.last < theirs.first => Months { first: ours.last, last: theirs.first - 1 }
    :end if theirs.last < ours.first => Months { first: theirs.last + 1, last: ours.first }
    :start | :end => none
  }
}

// With several records, the nearest date counts. If the candidate claims more time than they show,
// that's the first start or the last end.
fn compare_date(
  edge: Edge,
  stated: Stated,
  records: [Received],
  waiting: [Pending],
  tolerances: Tolerances,
) -> Finding {
  proved require records.all(record => record.is_record())
  claim is_as_written(result, stated, records)
  claim if waiting.is_empty()
      and not records.is_empty()
      and records.all(record => gives(record.reply, field_of(edge))) {
    is_graded(result.verdict, edge, stated, records, tolerances)
  }

  claim spares_open_months(result, stated, waiting)

  // The verdict goes by the nearest date that any record gives.
  claim result.field == field_of(edge)
  claim if result.verdict.is_discrepancy { result.reported is not none }
  claim (result.verdict == :agrees) == records.any(record => is_within(0, edge, stated, record))
  claim (result.verdict is :agrees | :harmless)
    == records.any(record => is_within(tolerances.harmless_months, edge, stated, record))
  claim if records.any(record => is_within(tolerances.minor_months, edge, stated, record)) {
    result.verdict != :major
  }

  claim if not records.any(record => reported_version(edge, record) is not none) {
    result.verdict == :unconfirmed and result.reported is none
  }

  field = field_of(edge)
  ours = stated_version(edge, stated)
  versions = records.filter_map(record => reported_version(edge, record))

  // Of two that are as near, take the one that a missing answer could explain.
  theirs = versions.min_by(version => {
    (version.months.distance(ours.months), excess_of(edge, ours.months, version.months) is none)
  }) else return unconfirmed(field, ours.text, "not given")

  apart = theirs.months.distance(ours.months)
  finding = Finding {
    field,
    verdict: verdict_for(apart, tolerances),
    stated: ours.text,
    reported: theirs.text,
    note: if apart == 0 { none } else { "{apart.with_noun("month", "months")} apart" },
    absence: if edge == :start { theirs.months.before() } else { theirs.months.after() },
  }

  if records.any(record => record.has_dates() and reported_version(edge, record) is none) {
    return finding.unless("another record leaves this date out")
  }

  if silence.dated_excuse(waiting, ours.months) is some(note) { return finding.unless(note) }
  excess = excess_of(edge, ours.months, theirs.months) else return finding
  finding.unless(silence.excuse(waiting, excess))
}

// A move from one stated job to the next, inside one record. If that record has a blank date it may
// not reach this job at all, so it can't overrule one that has both.
fn as_changeover(take date: Finding, is_in_doubt: Bool) -> Finding {
  if date.verdict == :agrees or date.reported is none { return date }
  if is_in_doubt { return date.unless("a shared record leaves a date out") }
  Finding { ..date, verdict: :harmless, note: "one record spans several stated jobs" }
}

// Returns a finding for each break between the records. A blank date is only raised if nothing else
// about the job's dates is.
fn compare_continuity(
  stated: Stated,
  dated: [Received],
  waiting: [Pending],
  has_settled_ends: Bool,
  tolerances: Tolerances,
) -> List<Finding> {
  claim every finding in result {
    finding.field == :continuity
      and finding.stated == "no break"
      and if finding.verdict.is_discrepancy { finding.reported is not none }
  }

  claim result.all(finding => spares_open_months(finding, stated, waiting))
  claim if dated is [record] and not record.has_one_date() { result.is_empty() }
  claim if has_settled_ends and settles_dates(result) {
    has_no_break(stated, dated, tolerances) and dated.any(record => not record.has_one_date())
  }

  var found = breaks_in(stated, dated.map(record => record.period.possible())).map(months => {
    compare_break(months, tolerances).unless(silence.excuse(waiting, months))
  })

  is_settled = has_settled_ends and found.all(finding => finding.verdict is :agrees | :harmless)
  if is_settled and rests_on_blank(stated, dated, tolerances) {
    found.push(unconfirmed(:continuity, "no break", "a record leaves a date out"))
  }

  found
}

// The months between one span and the next in which the candidate says that they worked.
fn breaks_in(stated: Stated, spans: [Months]) -> List<Months> {
  claim if spans.size <= 1 { result.is_empty() }
  claim every run: Months {
    if is_break(run, stated, spans) { result.any(gap => gap.count() >= run.count()) }
  }

  dates.gaps_between(spans)
    .map(gap => gap.within(stated.period.certain()))
    .filter(gap => gap.count() > 0)
}

// Whether the records only join up if a blank date is read as confirming some months.
fn rests_on_blank(stated: Stated, dated: [Received], tolerances: Tolerances) -> Bool {
  claim if dated is [record] and not record.has_one_date() { not result }
  claim result or has_no_break(stated, dated, tolerances)
  claim result or dated.any(record => not record.has_one_date())

  dated.all(record => record.has_one_date())
    or breaks_in(stated, dated.map(record => record.given_months()))
      .any(months => months.count() > tolerances.harmless_months)
}

// A start or an end that no record with both dates bears out, by its own or as a changeover.
fn edge_on_blank(
  stated: Stated,
  records: [Received],
  shared: Shared,
  tolerances: Tolerances,
) -> Edge? {
  complete = records.filter(record => record.has_both_dates())
  (ours, harmless) = (stated.period, tolerances.harmless_months)
  has_start = complete.any(record => record.period.starts_with(ours, harmless))
  has_end = complete.any(record => record.period.ends_with(ours, harmless))
  if not has_start and not shared.dated_start { return :start }
  if not has_end and not shared.dated_end { :end } else { none }
}

fn compare_break(months: Months, tolerances: Tolerances) -> Finding {
  Finding {
    field: :continuity,
    verdict: verdict_for(months.count(), tolerances),
    stated: "no break",
    reported: "no record for {months}",
    note: "a break of {months.count().with_noun("month", "months")}",
    absence: months,
  }
}

// A job that spans promotions may be stated under any title that was held in it.
fn compare_title(
  stated: Stated,
  records: [Received],
  shared: Shared,
  tolerances: Tolerances,
) -> Finding {
  proved require records.all(record => record.is_record())
  claim is_title_finding(result, stated, records, shared, tolerances)
  claim result.stated == stated.job.title and result.absence is none
  claim if records.any(record => record.has_title_of(stated)) { not result.verdict.is_discrepancy }
  claim if has_title(stated, records) { result.reported is not none }
  claim if not shared.title and not shared.is_for_others and not records.is_empty() {
    grades_title(result.verdict, stated, records, tolerances)
  }

  claim if result.verdict.is_discrepancy { result.reported is not none }
  claim if records.all(record => record.reply.given_title() is none) {
    result.verdict == :unconfirmed
  }

  var titles = Set<Text>()
  for record in records.sorted_by(record => record.period.start.first) {
    if record.reply.given_title() is some(title) { titles.add(title) }
  }

  prove if titles.is_empty() { not records.any(one => gives(one.reply, :title)) }
  prove if records.all(record => record.reply.given_title() is none) { titles.is_empty() }
  if titles.is_empty() { return unconfirmed(:title, stated.job.title, "not given") }

  reported = titles.keys().join(", then ")
  same = Finding { field: :title, verdict: :agrees, stated: stated.job.title, reported }

  // A record with a blank date may be of another job. So it can't overrule the title on one with
  // both dates, or make up for one that the client requires.
  complete = records.filter(record => record.has_both_dates())
  has_dated_title = complete.any(record => record.reply.given_title() is not none)
  is_contradicted = has_dated_title and (shared.has_own_title or not shared.dated_title)
  if records.any(record => record.has_title_of(stated)) {
    needs_both_dates = is_contradicted or (tolerances.requires_title and not complete.is_empty())
    if needs_both_dates and not complete.any(record => record.has_title_of(stated)) {
      return Finding { ..same, verdict: :unconfirmed, note: "its record leaves a date out" }
    }

    if reported == stated.job.title { return same }
    note = if titles.size > 1 { "one of the titles held" } else { "an equivalent title" }
    return Finding { ..same, verdict: :harmless, note }
  }

  if shared.is_for_others {
    return Finding { ..same, verdict: :unconfirmed, note: "{sharing.for_others}" }
  }

  if shared.title and not shared.has_own_title and not is_contradicted {
    // Only a promotion explains why a record has lost this job's title.
    note = if not shared.promotion {
      "no job that shares a record follows this one"
    } else if has_dated_title and not shared.dated_promotion {
      "the next job's record leaves a date out"
    } else if not shared.listed_titles.is_empty() {
      own = titles.keys().filter(title => shared.listed_titles.has(title)).join(", then ")
      return Finding {
        ..same,
        verdict: :unconfirmed,
        reported: own,
        note: "{sharing.listed_apart}",
      }
    } else {
      return unconfirmed(:title, stated.job.title, "the record's title is for another stated job")
    }

    return Finding { ..same, verdict: :unconfirmed, note: "{note}" }
  }

  different = Finding { ..same, verdict: title_verdict(tolerances), note: "a different title" }
  if shared.title {
    return different.unless("another record is shared with another stated job")
  }

  is_incomplete = records.any(record => record.has_dates() and record.title is none)
  if is_incomplete { different.unless("another record leaves the title out") } else { different }
}

// Makes a title that a record has a difference after all, if it was held too briefly.
fn with_shortfall(take title: Finding, shortfall: Shortfall?, tolerances: Tolerances) -> Finding {
  claim (result.field, result.stated, result.reported, result.absence)
    == (title.field, title.stated, title.reported, title.absence)
  claim if shortfall is some(brief) {
    is_graded_as(result.verdict, brief, tolerances)
  } else {
    result.verdict == title.verdict
  }

  brief = shortfall else return title
  note = "held for {brief.months.with_noun("month", "months")}"
  Finding { ..title, verdict: title_verdict(tolerances), note }.unless(brief.excuse)
}

fn title_verdict(tolerances: Tolerances) -> Verdict {
  match tolerances.different_title {
    :minor => :minor
    :major => :major
  }
}
