// The terms in which a job's findings are proved right. lemmas.stet takes them on to rules.stet.
import ./cases { Tolerances }
import ./dates { Edge, Month, Months }
import ./dossiers { Dossier }
import ./entries { Received, Stated }
import ./findings { Field, Finding, Verdict }
import ./rules { gives }
import ./second_jobs { SecondJob }
import ./sharing { Shared }
import ./silence { Pending }
import ./tenure { Shortfall }

// A job with a record has a finding for each part, and one that only met with silence has just one.
pub spec fn has_its_parts(found: [Finding], dossier: Dossier) -> Bool {
  (if dossier.replies.any(one => one.is_record()) { rules.has_every_part(found) })
    and if dossier.replies.all(one => one.reply.outcome.is_silence) {
      found.size == 1 and found[0].field == :employer and found[0].verdict == :unconfirmed
    }
}

// The employer is only a difference if the job has no records, or is a second job that's denied.
pub spec fn only_denials_differ_on_the_employer(
  found: [Finding],
  dossier: Dossier,
  second_job: SecondJob?,
) -> Bool {
  every finding in found {
    if finding.field == :employer and finding.verdict.is_discrepancy {
      second_job == :denied or not dossier.replies.any(one => one.is_record())
    }
  }
}

// Records of other jobs give no difference, and leave the employer or a title that's shown open.
pub spec fn leaves_second_job_open(found: [Finding]) -> Bool {
  (some(employer), some(title)) = (found.first(), found.last()) else return false
  found.all(one => one.field == :employer or not one.verdict.is_discrepancy)
    and ((employer.field == :employer and not employer.is_settled())
      or (title.verdict == :unconfirmed and title.reported is not none))
}

// Unless it's waived, the title is only settled if a record has it. One that a record has is only a
// difference if it was held too briefly.
pub spec fn judges_title(finding: Finding, dossier: Dossier, shortfall: Shortfall?) -> Bool {
  Dossier { stated, replies, shared, tolerances, .. } = dossier
  is_held = replies.any(one => one.is_record() and one.has_title_of(stated))
  is_title_finding(finding, stated, replies, shared, tolerances)
    and if shortfall is some(brief) {
      finding.reported is not none and is_graded_as(finding.verdict, brief, tolerances)
    } else {
      not (is_held and finding.verdict.is_discrepancy)
    }
}

pub spec fn excuses_nothing(found: [Finding], dossier: Dossier, shortfall: Shortfall?) -> Bool {
  found.all(finding => {
    (finding.field == :title and shortfall is not none)
      or is_unexcused(finding, dossier.stated, dossier.replies, dossier.tolerances)
  })
}

// What holds of every finding. A difference shows both versions as they were written, and denies no
// month while a request about it is open. A field that no record gives is unconfirmed, and a date
// agrees if any record's does.
pub spec fn is_fair(finding: Finding, dossier: Dossier) -> Bool {
  opaque
  Dossier { stated, replies, tolerances, .. } = dossier
  is_blank = finding.field is :start | :end | :title
    and not replies.any(one => gives(one.reply, finding.field))
  (if finding.verdict.is_discrepancy { finding.reported is not none })
    and is_as_written(finding, stated, replies)
    and denies_no_open_month(finding, stated, replies, tolerances)
    and (if is_blank { finding.verdict == :unconfirmed })
    and (if replies.any(one => agrees_on(one, stated, finding.field)) {
      finding.verdict == :agrees
    })
}

// Whether everyone has answered, and no record gives another job's start, end or title.
pub spec fn is_plain(dossier: Dossier) -> Bool {
  shared = dossier.shared
  silence.all_answered(dossier.stated, dossier.replies)
    and (shared.start, shared.end, shared.title) is (:nothing, :nothing, :own)
}

// Whether these are the findings on a job's start, its end and any breaks.
pub spec fn are_date_findings(found: [Finding], dossier: Dossier) -> Bool {
  Dossier { stated, replies, tolerances, .. } = dossier
  found.size >= 2
    and (found[0].field, found[1].field) == (Field.start, Field.end)
    and found.all(one => one.field is :start | :end | :continuity and is_fair(one, dossier))
    and (if settles_dates(found) { is_unbroken(dossier) })
    and if is_plain(dossier) {
      found.all(one => is_unexcused(one, stated, replies, tolerances))
    }
}

// Whether the job is unbroken, and each of its dates is close to that of a record with both or is a
// changeover.
pub spec fn bears_out_dates(dossier: Dossier) -> Bool {
  Dossier { stated, replies, shared, tolerances, .. } = dossier
  is_unbroken(dossier)
    and (shared.start == :both_dates or has_close(:start, stated, replies, tolerances))
    and (shared.end == :both_dates or has_close(:end, stated, replies, tolerances))
}

// Whether one of the job's records has both dates, and they leave no long break.
pub spec fn is_unbroken(dossier: Dossier) -> Bool {
  dossier.replies.any(one => rules.gives_both_dates(one.reply))
    and has_no_break(dossier.stated, dated_records(dossier.replies), dossier.tolerances)
}

pub spec fn denies_no_open_month(
  finding: Finding,
  stated: Stated,
  replies: [Received],
  tolerances: Tolerances,
) -> Bool {
  opaque
  every month: Month {
    if silence.is_open(month, stated, replies, tolerances.harmless_months) {
      not finding.denies(month)
    }
  }
}

pub spec fn spares_open_months(finding: Finding, stated: Stated, waiting: [Pending]) -> Bool {
  opaque
  every month: Month {
    if stated.period.possible().has(month) and silence.awaits(waiting, month) {
      not finding.denies(month)
    }
  }
}

pub spec fn has_title(stated: Stated, replies: [Received]) -> Bool {
  replies.any(one => gives(one.reply, :title) and one.has_title_of(stated))
}

pub spec fn is_graded_as(verdict: Verdict, shortfall: Shortfall, tolerances: Tolerances) -> Bool {
  if shortfall.excuse is not none { return verdict == :unconfirmed }
  verdict.is_discrepancy and (verdict == :major) == (tolerances.different_title == :major)
}

pub spec fn is_title_finding(
  finding: Finding,
  stated: Stated,
  replies: [Received],
  shared: Shared,
  tolerances: Tolerances,
) -> Bool {
  has_dated = replies.any(one => rules.gives_both_dates(one.reply))
  has_dated_title =
    replies.any(one => rules.gives_both_dates(one.reply) and gives(one.reply, :title))
  is_contradicted =
    has_dated_title and not (shared.title is :anothers(other) and other.basis == :both_dates)
  needs_both_dates = is_contradicted or (tolerances.requires_title and has_dated)
  is_waived = not replies.any(one => gives(one.reply, :title)) or is_promoted(replies, shared)
  finding.field == :title
    and (if finding.verdict is :agrees | :harmless {
      replies.any(
        one => one.is_record()
          and one.has_title_of(stated)
          and (one.has_both_dates() or not needs_both_dates)
      )
    })
    and (if finding.reported is none { is_waived and not is_contradicted })
}

pub spec fn is_promoted(replies: [Received], shared: Shared) -> Bool {
  :anothers(other) = shared.title else return false
  other.promotion != :nothing and every one in replies {
    if rules.gives_both_dates(one.reply) and gives(one.reply, :title) {
      other.promotion == :both_dates
    }
  }
}

pub spec fn is_as_written(finding: Finding, stated: Stated, replies: [Received]) -> Bool {
  rules.shows_stated(finding, stated.job)
    and if finding.reported is some(text) and rules.needs_source(finding) {
      replies.any(one => rules.wrote(one.reply, finding.field, text))
    }
}

pub spec fn is_unexcused(
  finding: Finding,
  stated: Stated,
  records: [Received],
  tolerances: Tolerances,
) -> Bool {
  match finding.field {
    :employer => finding.verdict is :agrees | :harmless
    :start => is_graded(finding.verdict, :start, stated, records, tolerances)
    :end => is_graded(finding.verdict, :end, stated, records, tolerances)
    :continuity => records.size > 1
    :title => grades_title(finding.verdict, stated, records, tolerances)
  }
}

pub spec fn is_graded(
  verdict: Verdict,
  edge: Edge,
  stated: Stated,
  records: [Received],
  tolerances: Tolerances,
) -> Bool {
  verdict != :unconfirmed
    and (verdict is :agrees | :harmless)
      == records.any(one => is_within(tolerances.harmless_months, edge, stated, one))
    and (verdict != :major)
      == records.any(one => is_within(tolerances.minor_months, edge, stated, one))
}

pub spec fn grades_title(
  verdict: Verdict,
  stated: Stated,
  records: [Received],
  tolerances: Tolerances,
) -> Bool {
  if not records.all(
    one => one.title is not none and gives(one.reply, :title) and one.has_both_dates()
  ) {
    return true
  }

  if records.any(one => one.has_title_of(stated)) { return verdict is :agrees | :harmless }
  verdict.is_discrepancy and (verdict == :major) == (tolerances.different_title == :major)
}

pub spec fn settles_dates(found: [Finding]) -> Bool {
  every finding in found {
    finding.field == :title or finding.verdict is :agrees | :harmless
  }
}

pub spec fn has_close(
  edge: Edge,
  stated: Stated,
  replies: [Received],
  tolerances: Tolerances,
) -> Bool {
  replies.any(
    one => rules.gives_both_dates(one.reply)
      and is_within(tolerances.harmless_months, edge, stated, one)
  )
}

pub spec fn dated_records(replies: [Received]) -> [Received] {
  replies.filter(one => one.is_record()).filter(one => one.has_dates())
}

// Whether the dates that the records give leave out no more than harmless runs between them.
pub spec fn has_no_break(stated: Stated, dated: [Received], tolerances: Tolerances) -> Bool {
  opaque
  every run: Months {
    if is_break(run, stated, dated.map(record => record.given_months())) {
      run.count() <= tolerances.harmless_months
    }
  }
}

pub spec fn is_break(run: Months, stated: Stated, spans: [Months]) -> Bool {
  months = stated.period.certain()
  months.first <= run.first and run.last <= months.last and dates.lies_between(run, spans)
}

pub spec fn agrees_on(one: Received, stated: Stated, field: Field) -> Bool {
  one.reply.outcome == :confirmed and match field {
    :start => is_within(0, :start, stated, one)
    :end => is_within(0, :end, stated, one)
    :employer | :continuity | :title => false
  }
}

pub spec fn is_within(months: Int, edge: Edge, stated: Stated, record: Received) -> Bool {
  match edge {
    :start =>
      record.reply.start is not none and record.period.start.distance(stated.period.start) <= months
    :end => record.reply.end is not none and record.period.end.distance(stated.period.end) <= months
  }
}
