// Compares one stated job with the replies that were paired with it.
import ./cases { Tolerances }
import ./continuity
import ./edges
import ./employers
import ./entries { Received, Stated }
import ./finding_rules {
  agrees_on, dated_records, denies_no_open_month, has_close, has_no_break, has_title, is_as_written,
  is_graded_as, is_title_finding, is_unexcused, open_months_are_spared, settles_dates,
}
import ./findings { Finding, unconfirmed }
import ./rules { gives }
import ./sharing { Shared }
import ./silence
import ./tenure { Shortfall }
import ./titles

pub fn examine(
  stated: Stated,
  replies: [Received],
  shared: Shared,
  shortfall: Shortfall?,
  tolerances: Tolerances,
) -> List<Finding> {
  proved require shortfall is none or has_title(stated, replies)
  claim if replies.all(one => one.reply.outcome.is_silence) {
    result.size == 1 and result[0].field == :employer and result[0].verdict == :unconfirmed
  }

  claim every finding in result {
    if finding.verdict.is_discrepancy { finding.reported is not none }
  }

  // No month is denied while a request about it is open.
  claim result.all(finding => denies_no_open_month(finding, stated, replies, tolerances))

  // The job can't be verified unless a record gives both dates.
  claim if not replies.any(one => gives(one.reply, :start) and gives(one.reply, :end)) {
    result.any(
      finding => finding.field != :title and finding.verdict is :unconfirmed | :minor | :major
    )
  }

  // Records of other jobs don't verify it for want of a title.
  claim if shared.is_for_others and not replies.any(one => gives(one.reply, :title)) {
    result[0].field == :employer and result[0].verdict is not :agrees | :harmless
  }

  claim every finding in result {
    if finding.field == :employer and finding.verdict.is_discrepancy {
      shared.is_denied or not replies.any(one => one.is_record())
    }
  }

  // A field that no record gives is unconfirmed.
  claim every finding in result {
    if finding.field is :start | :end | :title
        and not replies.any(one => gives(one.reply, finding.field)) {
      finding.verdict == :unconfirmed
    }
  }

  // A date agrees if any record's does.
  claim every finding in result {
    if replies.any(one => agrees_on(one, stated, finding.field)) { finding.verdict == :agrees }
  }

  // The dates are only settled if each is close to that of a record with both or is a changeover,
  // and the records leave no long break.
  claim if settles_dates(result) {
    (shared.dated_start or has_close(:start, stated, replies, tolerances))
      and (shared.dated_end or has_close(:end, stated, replies, tolerances))
  }

  claim if settles_dates(result) { has_no_break(stated, dated_records(replies), tolerances) }

  // Unless it's waived, the title is only settled if a record has it.
  claim if replies.any(one => one.is_record()) {
    result.last() is some(title) and is_title_finding(title, stated, replies, shared, tolerances)
  }

  // A title that a record has is only a difference if it was held too briefly.
  claim if shortfall is none and replies.any(one => one.is_record() and one.has_title_of(stated)) {
    result.all(finding => finding.field != :title or not finding.verdict.is_discrepancy)
  }

  claim every finding in result {
    if finding.field == :title and shortfall is some(brief) {
      finding.reported is not none and is_graded_as(finding.verdict, brief, tolerances)
    }
  }

  claim every finding in result { is_as_written(finding, stated, replies) }
  claim if replies.any(one => one.is_record()) { rules.has_every_part(result) }

  // Once everyone has answered, nothing is excused.
  claim if silence.all_answered(stated, replies)
      and not (shared.start or shared.end or shared.title or shared.is_for_others) {
    result.all(finding => {
      (finding.field == :title and shortfall is not none)
        or is_unexcused(finding, stated, replies, tolerances)
    })
  }

  records = replies.filter(received => received.is_record())
  waiting = silence.pending(stated, replies, shared.months, tolerances.harmless_months)
  job_excuse = silence.excuse(waiting, stated.period.possible())
  prove if silence.all_answered(stated, replies) { records == replies and job_excuse is none }
  if records.is_empty() {
    employer = employers.without_records(stated, replies, waiting, tolerances)
    proof open_months_are_spared([employer], stated, replies, waiting, tolerances)
    return [employer]
  }

  start = edges.compare_date(:start, stated, records, waiting, tolerances)
  end = edges.compare_date(:end, stated, records, waiting, tolerances)
  has_complete = records.any(record => record.has_both_dates())
  var found: List<Finding> = [
    if shared.is_for_others {
      beside_others(stated, replies, shared.is_denied, tolerances)
    } else {
      employers.compare_employer(stated, records)
    },
    if shared.start {
      edges.as_changeover(start, has_complete and not shared.dated_start)
    } else {
      start
    },
    if shared.end {
      edges.as_changeover(end, has_complete and not shared.dated_end)
    } else {
      end
    },
  ]

  dated = records.filter(record => record.has_dates())
  has_settled_ends = found.all(finding => finding.verdict is :agrees | :harmless)
  found.append(continuity.compare_continuity(stated, dated, waiting, has_settled_ends, tolerances))

  // The stated title may have been held in the months that nobody has answered for, even if they're
  // few enough to be harmless. A year can hide some, though the dates agree.
  has_open_months = found.any(finding => finding.verdict == :unconfirmed)
    or not stated.period.certain().lie_in(dated.map(record => record.given_months()))
    or stated.period.has_year()
    or dated.any(record => record.period.has_year())
  title_excuse = if has_open_months {
    job_excuse
  } else {
    silence.dated_excuse(waiting, stated.period.possible())
  }

  // The dates keep their findings, since a year agrees with its months whichever record gives it.
  if found.all(finding => finding.verdict is :agrees | :harmless)
      and continuity.edge_on_blank(stated, records, shared, tolerances) is some(edge) {
    note = "only a record with a blank date bears out the {edge.name}"
    found.push(unconfirmed(:continuity, "no break", note))
  }

  prove if settles_dates(found) {
    (shared.dated_start or has_close(:start, stated, replies, tolerances))
      and (shared.dated_end or has_close(:end, stated, replies, tolerances))
  }

  prove if silence.all_answered(stated, replies)
      and not (shared.start or shared.end or shared.is_for_others) {
    found.all(finding => is_unexcused(finding, stated, replies, tolerances))
  }

  title = titles.compare_title(stated, records, shared, tolerances).unless(title_excuse)
  spec others = found
  found.push(titles.with_shortfall(title, shortfall, tolerances))
  prove if settles_dates(found) { settles_dates(others) }
  proof open_months_are_spared(found, stated, replies, waiting, tolerances)
  found
}

// The employer's finding for a job whose records are all of other jobs.
fn beside_others(
  stated: Stated,
  replies: [Received],
  is_denied: Bool,
  tolerances: Tolerances,
) -> Finding {
  claim result.field == :employer and is_as_written(result, stated, replies)
  claim if result.verdict.is_discrepancy { is_denied and result.reported is not none }
  claim denies_no_open_month(result, stated, replies, tolerances)
  claim result.verdict is not :agrees | :harmless or replies.any(one => gives(one.reply, :title))

  if is_denied {
    rest = replies.filter(one => not one.is_record())
    waiting = silence.pending(stated, rest, false, tolerances.harmless_months)
    return employers.without_records(stated, rest, waiting, tolerances)
  }

  // With no title to leave unconfirmed, the records would verify the job.
  records = replies.filter(one => one.is_record())
  if records.all(record => record.reply.given_title() is none) {
    return unconfirmed(:employer, stated.job.company(), sharing.for_others)
  }

  employers.compare_employer(stated, records)
}
