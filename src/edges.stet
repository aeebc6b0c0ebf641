// Compares a job's start and its end with those on its records.
import ./cases { Tolerances }
import ./dates { Edge, Months }
import ./dossiers { Dossier }
import ./entries { Received, Stated }
import ./finding_rules {
  is_as_written, is_fair, is_graded, is_plain, is_within, spares_open_months,
}
import ./findings { Field, Finding, unconfirmed, verdict_for }
import ./rules { gives }
import ./silence { Pending }

pub fn compare_edge(edge: Edge, dossier: Dossier) -> Finding {
  claim result.field == field_of(edge) and is_fair(result, dossier)
  claim if is_plain(dossier) {
    is_graded(result.verdict, edge, dossier.stated, dossier.replies, dossier.tolerances)
  }

  Dossier { stated, records, waiting, shared, tolerances, .. } = dossier
  date = compare_date(edge, stated, records, waiting, tolerances)
  basis = if edge == :start { shared.start } else { shared.end }
  if basis == :nothing or date.verdict == :agrees or date.reported is none { return date }

  // This is a move from one stated job to the next, inside one record. If that record has a blank
  // date it may not reach this job at all, so it can't overrule one that has both.
  if basis == :blank_date and dossier.has_both_dates() {
    return date.unless("a shared record leaves a date out")
  }

  Finding { ..date, verdict: :harmless, note: "one record spans several stated jobs" }
}

// With several records, the nearest date counts. If the candidate claims more time than they show,
// that's the first start or the last end.
fn compare_date(
  edge: Edge,
  stated: Stated,
  records: [Received],
  waiting: [Pending],
  tolerances: Tolerances,
) -> Finding {
  proved require records.all(record => record.is_record())
  claim is_as_written(result, stated, records)
  claim if waiting.is_empty()
      and not records.is_empty()
      and records.all(record => gives(record.reply, field_of(edge))) {
    is_graded(result.verdict, edge, stated, records, tolerances)
  }

  claim spares_open_months(result, stated, waiting)

  // The verdict goes by the nearest date that any record gives.
  claim result.field == field_of(edge)
  claim if result.verdict.is_discrepancy { result.reported is not none }
  claim (result.verdict == :agrees) == records.any(record => is_within(0, edge, stated, record))
  claim (result.verdict is :agrees | :harmless)
    == records.any(record => is_within(tolerances.harmless_months, edge, stated, record))
  claim if records.any(record => is_within(tolerances.minor_months, edge, stated, record)) {
    result.verdict != :major
  }

  claim if not records.any(record => reported_version(edge, record) is not none) {
    result.verdict == :unconfirmed and result.reported is none
  }

  field = field_of(edge)
  ours = stated_version(edge, stated)
  versions = records.filter_map(record => reported_version(edge, record))

  // Of two that are as near, take the one that a missing answer could explain.
  theirs = versions.min_by(version => {
    (version.months.distance(ours.months), excess_of(edge, ours.months, version.months) is none)
  }) else return unconfirmed(field, ours.text, "not given")

  apart = theirs.months.distance(ours.months)
  finding = Finding {
    field,
    verdict: verdict_for(apart, tolerances),
    stated: ours.text,
    reported: theirs.text,
    note: if apart == 0 { none } else { "{apart.with_noun("month", "months")} apart" },
    absence: if edge == :start { theirs.months.before() } else { theirs.months.after() },
  }

  if records.any(record => record.has_dates() and reported_version(edge, record) is none) {
    return finding.unless("another record leaves this date out")
  }

  if silence.dated_excuse(waiting, ours.months) is some(note) { return finding.unless(note) }
  excess = excess_of(edge, ours.months, theirs.months) else return finding
  finding.unless(silence.excuse(waiting, excess))
}

table field_of(edge: Edge) -> Field {
  :start => :start
  :end   => :end
}

// One side's version of a start or an end.
data Version { text: Text, months: Months }

fn stated_version(edge: Edge, stated: Stated) -> Version {
  match edge {
    :start => Version { text: "{stated.job.start}", months: stated.period.start }
    :end => Version { text: "{stated.job.end}", months: stated.period.end }
  }
}

fn reported_version(edge: Edge, record: Received) -> Version? {
  match edge {
    :start => Version { text: "{try record.reply.start}", months: record.period.start }
    :end => Version { text: "{try record.reply.end}", months: record.period.end }
  }
}

// The months that the candidate claims beyond the employer's date, if any.
fn excess_of(edge: Edge, ours: Months, theirs: Months) -> Months? {
  match edge {
    :start if ours.last < theirs.first => Months { first: ours.last, last: theirs.first - 1 }
    :end if theirs.last < ours.first => Months { first: theirs.last + 1, last: ours.first }
    :start | :end => none
  }
}
