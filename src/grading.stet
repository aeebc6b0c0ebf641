// Compares one stated job with the replies that were paired with it.
import ./cases { Tolerances }
import ./continuity
import ./dossiers { Dossier }
import ./edges
import ./employers
import ./entries { Received, Stated }
import ./finding_rules {
  are_date_findings, bears_out_dates, denies_no_open_month, has_title, is_as_written, is_fair,
  is_graded_as, is_title_finding, is_unexcused, settles_dates,
}
import ./findings { Finding, unconfirmed }
import ./rules { gives }
import ./sharing
import ./silence
import ./tenure { Shortfall }
import ./titles

pub fn examine(dossier: Dossier, shortfall: Shortfall?) -> List<Finding> {
  spec stated = dossier.stated
  spec replies = dossier.replies
  spec shared = dossier.shared
  spec tolerances = dossier.tolerances
  proved require shortfall is none or has_title(stated, replies)
  claim result.all(finding => is_fair(finding, dossier))
  claim if settles_dates(result) { bears_out_dates(dossier) }
  claim if replies.all(one => one.reply.outcome.is_silence) {
    result.size == 1 and result[0].field == :employer and result[0].verdict == :unconfirmed
  }

  // Records of other jobs don't verify it for want of a title.
  claim if shared.is_for_others and not replies.any(one => gives(one.reply, :title)) {
    result[0].field == :employer and result[0].verdict is not :agrees | :harmless
  }

  claim every finding in result {
    if finding.field == :employer and finding.verdict.is_discrepancy {
      shared.is_denied or not replies.any(one => one.is_record())
    }
  }

  // Unless it's waived, the title is only settled if a record has it.
  claim if replies.any(one => one.is_record()) {
    result.last() is some(title) and is_title_finding(title, stated, replies, shared, tolerances)
  }

  // A title that a record has is only a difference if it was held too briefly.
  claim if shortfall is none and replies.any(one => one.is_record() and one.has_title_of(stated)) {
    result.all(finding => finding.field != :title or not finding.verdict.is_discrepancy)
  }

  claim every finding in result {
    if finding.field == :title and shortfall is some(brief) {
      finding.reported is not none and is_graded_as(finding.verdict, brief, tolerances)
    }
  }

  claim if replies.any(one => one.is_record()) { rules.has_every_part(result) }

  // Once everyone has answered, nothing is excused.
  claim if silence.all_answered(stated, replies)
      and not (shared.start or shared.end or shared.title or shared.is_for_others) {
    result.all(finding => {
      (finding.field == :title and shortfall is not none)
        or is_unexcused(finding, stated, replies, tolerances)
    })
  }

  if dossier.records.is_empty() {
    return [employers.without_records(dossier.stated, dossier.replies, dossier.tolerances)]
  }

  employer = if dossier.shared.is_for_others {
    beside_others(dossier.stated, dossier.replies, dossier.shared.is_denied, dossier.tolerances)
  } else {
    employers.compare_employer(dossier.stated, dossier.records)
  }

  on_dates = compare_dates(dossier)
  [employer] + on_dates + [titles.compare_title(dossier, on_dates, shortfall)]
}

// The findings on the start and the end, and then any on what lies between them.
fn compare_dates(dossier: Dossier) -> List<Finding> {
  claim are_date_findings(result, dossier)

  ends: List<Finding> = [edges.compare_edge(:start, dossier), edges.compare_edge(:end, dossier)]
  between = continuity.compare_continuity(dossier, ends)
  ends + between
}

// The employer's finding for a job whose records are all of other jobs.
fn beside_others(
  stated: Stated,
  replies: [Received],
  is_denied: Bool,
  tolerances: Tolerances,
) -> Finding {
  claim result.field == :employer and is_as_written(result, stated, replies)
  claim if result.verdict.is_discrepancy { is_denied and result.reported is not none }
  claim denies_no_open_month(result, stated, replies, tolerances)
  claim result.verdict is not :agrees | :harmless or replies.any(one => gives(one.reply, :title))

  if is_denied {
    rest = replies.filter(one => not one.is_record())
    return employers.without_records(stated, rest, tolerances)
  }

  // With no title to leave unconfirmed, the records would verify the job.
  records = replies.filter(one => one.is_record())
  if records.all(record => record.reply.given_title() is none) {
    return unconfirmed(:employer, stated.job.company(), sharing.for_others)
  }

  employers.compare_employer(stated, records)
}
