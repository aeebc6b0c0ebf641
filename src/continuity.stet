// Checks that a job's records run unbroken from its start to its end.
import ./cases { Tolerances }
import ./dates { Edge, Months }
import ./entries { Received, Stated }
import ./finding_rules { has_no_break, is_break, settles_dates, spares_open_months }
import ./findings { Finding, unconfirmed, verdict_for }
import ./sharing { Shared }
import ./silence { Pending }

// Returns a finding for each break between the records. A blank date is only raised if nothing else
// about the job's dates is.
pub fn compare_continuity(
  stated: Stated,
  dated: [Received],
  waiting: [Pending],
  has_settled_ends: Bool,
  tolerances: Tolerances,
) -> List<Finding> {
  claim every finding in result {
    finding.field == :continuity
      and finding.stated == "no break"
      and if finding.verdict.is_discrepancy { finding.reported is not none }
  }

  claim result.all(finding => spares_open_months(finding, stated, waiting))
  claim if dated is [record] and not record.has_one_date() { result.is_empty() }
  claim if has_settled_ends and settles_dates(result) {
    has_no_break(stated, dated, tolerances) and dated.any(record => not record.has_one_date())
  }

  var found = breaks_in(stated, dated.map(record => record.period.possible())).map(months => {
    compare_break(months, tolerances).unless(silence.excuse(waiting, months))
  })

  is_settled = has_settled_ends and found.all(finding => finding.verdict is :agrees | :harmless)
  if is_settled and rests_on_blank(stated, dated, tolerances) {
    found.push(unconfirmed(:continuity, "no break", "a record leaves a date out"))
  }

  found
}

fn compare_break(months: Months, tolerances: Tolerances) -> Finding {
  Finding {
    field: :continuity,
    verdict: verdict_for(months.count(), tolerances),
    stated: "no break",
    reported: "no record for {months}",
    note: "a break of {months.count().with_noun("month", "months")}",
    absence: months,
  }
}

// The months between one span and the next in which the candidate says that they worked.
fn breaks_in(stated: Stated, spans: [Months]) -> List<Months> {
  claim if spans.size <= 1 { result.is_empty() }
  claim every run: Months {
    if is_break(run, stated, spans) { result.any(gap => gap.count() >= run.count()) }
  }

  dates.gaps_between(spans)
    .map(gap => gap.within(stated.period.certain()))
    .filter(gap => gap.count() > 0)
}

// Whether the records only join up if a blank date is read as confirming some months.
fn rests_on_blank(stated: Stated, dated: [Received], tolerances: Tolerances) -> Bool {
  claim if dated is [record] and not record.has_one_date() { not result }
  claim result or has_no_break(stated, dated, tolerances)
  claim result or dated.any(record => not record.has_one_date())

  dated.all(record => record.has_one_date())
    or breaks_in(stated, dated.map(record => record.given_months()))
      .any(months => months.count() > tolerances.harmless_months)
}

// A start or an end that no record with both dates bears out, by its own or as a changeover.
pub fn edge_on_blank(
  stated: Stated,
  records: [Received],
  shared: Shared,
  tolerances: Tolerances,
) -> Edge? {
  complete = records.filter(record => record.has_both_dates())
  (ours, harmless) = (stated.period, tolerances.harmless_months)
  has_start = complete.any(record => record.period.starts_with(ours, harmless))
  has_end = complete.any(record => record.period.ends_with(ours, harmless))
  if not has_start and not shared.dated_start { return :start }
  if not has_end and not shared.dated_end { :end } else { none }
}
