// The terms in which a job's findings are proved right. lemmas.stet takes them on to rules.stet.
import ./cases { Tolerances }
import ./dates { Edge, Month, Months }
import ./entries { Received, Stated }
import ./findings { Field, Finding, Verdict }
import ./rules { gives }
import ./sharing { Shared }
import ./silence { Pending }
import ./tenure { Shortfall }

pub spec fn denies_no_open_month(
  finding: Finding,
  stated: Stated,
  replies: [Received],
  tolerances: Tolerances,
) -> Bool {
  opaque
  every month: Month {
    if silence.is_open(month, stated, replies, tolerances.harmless_months) {
      not finding.denies(month)
    }
  }
}

pub proof fn open_months_are_spared(
  found: [Finding],
  stated: Stated,
  replies: [Received],
  waiting: [Pending],
  tolerances: Tolerances,
) {
  require silence.has_open_months(waiting, stated, replies, tolerances.harmless_months)
  require found.all(
    finding => finding.absence is none
      or spares_open_months(finding, stated, waiting)
      or denies_no_open_month(finding, stated, replies, tolerances)
  )
  claim found.all(finding => denies_no_open_month(finding, stated, replies, tolerances))
}

pub spec fn spares_open_months(finding: Finding, stated: Stated, waiting: [Pending]) -> Bool {
  opaque
  every month: Month {
    if stated.period.possible().has(month) and silence.awaits(waiting, month) {
      not finding.denies(month)
    }
  }
}

pub spec fn has_title(stated: Stated, replies: [Received]) -> Bool {
  replies.any(one => gives(one.reply, :title) and one.has_title_of(stated))
}

pub spec fn is_graded_as(verdict: Verdict, shortfall: Shortfall, tolerances: Tolerances) -> Bool {
  if shortfall.excuse is not none { return verdict == :unconfirmed }
  verdict.is_discrepancy and (verdict == :major) == (tolerances.different_title == :major)
}

pub spec fn is_title_finding(
  finding: Finding,
  stated: Stated,
  replies: [Received],
  shared: Shared,
  tolerances: Tolerances,
) -> Bool {
  has_dated = replies.any(one => rules.gives_both_dates(one.reply))
  has_dated_title =
    replies.any(one => rules.gives_both_dates(one.reply) and gives(one.reply, :title))
  is_contradicted = has_dated_title and not shared.dated_title
  needs_both_dates = is_contradicted or (tolerances.requires_title and has_dated)
  is_waived = not replies.any(one => gives(one.reply, :title))
    or (shared.title
      and not shared.has_own_title
      and not shared.is_for_others
      and is_promoted(replies, shared))
  finding.field == :title
    and (if finding.verdict is :agrees | :harmless {
      replies.any(
        one => one.is_record()
          and one.has_title_of(stated)
          and (one.has_both_dates() or not needs_both_dates)
      )
    })
    and (if finding.reported is none { is_waived and not is_contradicted })
}

pub spec fn is_promoted(replies: [Received], shared: Shared) -> Bool {
  shared.promotion and every one in replies {
    if rules.gives_both_dates(one.reply) and gives(one.reply, :title) { shared.dated_promotion }
  }
}

pub spec fn is_as_written(finding: Finding, stated: Stated, replies: [Received]) -> Bool {
  rules.shows_stated(finding, stated.job)
    and if finding.reported is some(text) and rules.needs_source(finding) {
      replies.any(one => rules.wrote(one.reply, finding.field, text))
    }
}

pub spec fn is_unexcused(
  finding: Finding,
  stated: Stated,
  records: [Received],
  tolerances: Tolerances,
) -> Bool {
  match finding.field {
    :employer => finding.verdict is :agrees | :harmless
    :start => is_graded(finding.verdict, :start, stated, records, tolerances)
    :end => is_graded(finding.verdict, :end, stated, records, tolerances)
    :continuity => records.size > 1
    :title => grades_title(finding.verdict, stated, records, tolerances)
  }
}

pub spec fn is_graded(
  verdict: Verdict,
  edge: Edge,
  stated: Stated,
  records: [Received],
  tolerances: Tolerances,
) -> Bool {
  verdict != :unconfirmed
    and (verdict is :agrees | :harmless)
      == records.any(one => is_within(tolerances.harmless_months, edge, stated, one))
    and (verdict != :major)
      == records.any(one => is_within(tolerances.minor_months, edge, stated, one))
}

pub spec fn grades_title(
  verdict: Verdict,
  stated: Stated,
  records: [Received],
  tolerances: Tolerances,
) -> Bool {
  if not records.all(
    one => one.title is not none and gives(one.reply, :title) and one.has_both_dates()
  ) {
    return true
  }

  if records.any(one => one.has_title_of(stated)) { return verdict is :agrees | :harmless }
  verdict.is_discrepancy and (verdict == :major) == (tolerances.different_title == :major)
}

pub spec fn settles_dates(found: [Finding]) -> Bool {
  every finding in found {
    finding.field == :title or finding.verdict is :agrees | :harmless
  }
}

pub spec fn has_close(
  edge: Edge,
  stated: Stated,
  replies: [Received],
  tolerances: Tolerances,
) -> Bool {
  replies.any(
    one => rules.gives_both_dates(one.reply)
      and is_within(tolerances.harmless_months, edge, stated, one)
  )
}

pub spec fn dated_records(replies: [Received]) -> [Received] {
  replies.filter(one => one.is_record()).filter(one => one.has_dates())
}

// Whether the dates that the records give leave out no more than harmless runs between them.
pub spec fn has_no_break(stated: Stated, dated: [Received], tolerances: Tolerances) -> Bool {
  opaque
  every run: Months {
    if is_break(run, stated, dated.map(record => record.given_months())) {
      run.count() <= tolerances.harmless_months
    }
  }
}

pub spec fn is_break(run: Months, stated: Stated, spans: [Months]) -> Bool {
  months = stated.period.certain()
  months.first <= run.first and run.last <= months.last and dates.lies_between(run, spans)
}

pub spec fn agrees_on(one: Received, stated: Stated, field: Field) -> Bool {
  one.reply.outcome == :confirmed and match field {
    :start => is_within(0, :start, stated, one)
    :end => is_within(0, :end, stated, one)
    :employer | :continuity | :title => false
  }
}

pub spec fn is_within(months: Int, edge: Edge, stated: Stated, record: Received) -> Bool {
  match edge {
    :start =>
      record.reply.start is not none and record.period.start.distance(stated.period.start) <= months
    :end => record.reply.end is not none and record.period.end.distance(stated.period.end) <= months
  }
}
