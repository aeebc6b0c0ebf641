// Checks that a job's records run unbroken from its start to its end.
import ./cases { Tolerances }
import ./dates { Edge, Months }
import ./dossiers { Dossier }
import ./entries { Received, Stated }
import ./finding_rules {
  are_date_findings, bears_out_dates, has_no_break, is_break, is_fair, is_unbroken, settles_dates,
}
import ./findings { Finding, unconfirmed, verdict_for }
import ./silence

// Returns a finding for each break between the records. `ends` has the findings on the job's start
// and end, since a blank date is only raised if nothing else about its dates is.
pub fn compare_continuity(dossier: Dossier, ends: [Finding]) -> List<Finding> {
  claim result.all(finding => finding.field == :continuity and is_fair(finding, dossier))
  claim if dossier.records is [record] and record.has_both_dates() { result.is_empty() }
  claim if ends.all(end => end.is_settled()) and settles_dates(result) { is_unbroken(dossier) }

  Dossier { stated, waiting, tolerances, .. } = dossier
  dated = dossier.records.filter(record => record.has_dates())
  var found = breaks_in(stated, dated.map(record => record.period.possible())).map(months => {
    compare_break(months, tolerances).unless(silence.excuse(waiting, months))
  })

  is_settled = ends.all(end => end.is_settled()) and found.all(gap => gap.is_settled())
  if is_settled and rests_on_blank(stated, dated, tolerances) {
    found.push(unconfirmed(:continuity, "no break", "a record leaves a date out"))
  }

  found
}

// Adds a finding if the dates seem settled, but only by a record with a blank one. The start or the
// end keeps its own, since a year agrees with its months whichever record gives it.
pub fn with_blank_edge(compared: [Finding], dossier: Dossier) -> List<Finding> {
  proved require are_date_findings(compared, dossier)
  claim are_date_findings(result, dossier)
  claim if settles_dates(result) { bears_out_dates(dossier) }

  var found = copy compared
  if found.all(finding => finding.is_settled()) and edge_on_blank(dossier) is some(edge) {
    note = "only a record with a blank date bears out the {edge.name}"
    found.push(unconfirmed(:continuity, "no break", note))
  }

  found
}

fn compare_break(months: Months, tolerances: Tolerances) -> Finding {
  Finding {
    field: :continuity,
    verdict: verdict_for(months.count(), tolerances),
    stated: "no break",
    reported: "no record for {months}",
    note: "a break of {months.count().with_noun("month", "months")}",
    absence: months,
  }
}

// The months between one span and the next in which the candidate says that they worked.
fn breaks_in(stated: Stated, spans: [Months]) -> List<Months> {
  claim if spans.size <= 1 { result.is_empty() }
  claim every run: Months {
    if is_break(run, stated, spans) { result.any(gap => gap.count() >= run.count()) }
  }

  dates.gaps_between(spans)
    .map(gap => gap.within(stated.period.certain()))
    .filter(gap => gap.count() > 0)
}

// Whether the records only join up if a blank date is read as confirming some months.
fn rests_on_blank(stated: Stated, dated: [Received], tolerances: Tolerances) -> Bool {
  claim if dated is [record] and not record.has_one_date() { not result }
  claim result or has_no_break(stated, dated, tolerances)
  claim result or dated.any(record => not record.has_one_date())

  dated.all(record => record.has_one_date())
    or breaks_in(stated, dated.map(record => record.given_months()))
      .any(months => months.count() > tolerances.harmless_months)
}

// A start or an end that no record with both dates bears out, by its own or as a changeover.
fn edge_on_blank(dossier: Dossier) -> Edge? {
  periods = dossier.records.filter_map(one => if one.has_both_dates() { one.period } else { none })
  (ours, harmless) = (dossier.stated.period, dossier.tolerances.harmless_months)
  has_start = periods.any(period => period.starts_with(ours, harmless))
  has_end = periods.any(period => period.ends_with(ours, harmless))
  if not has_start and dossier.shared.start != :both_dates { return :start }
  if not has_end and dossier.shared.end != :both_dates { :end } else { none }
}
