// Accounts for each month of a screening period, once the jobs have been paired and graded.
import json { Json }
import time { YearMonth }
import ./cases { Allowance, Case, Explanation, Screening }
import ./dates { Month, Months }
import ./references { JobReport }
import ./screening_evidence { Evidence, Standing, Status }
import ./screening_lemmas as lemmas { are_unaccounted, is_alike, is_from, is_in_longer }
import ./screening_rules as rules { Facts }

// The runs are oldest first. The explanations are kept for their reasons, and aren't in the JSON.
pub data Timeline {
  start: YearMonth,
  end: YearMonth,
  complete: Bool,
  runs: List<Run>,
  explanations: List<Explanation> = [],
}

pub Timeline is Json { skip explanations }

// Consecutive months with the same status and sources.
pub data Run {
  start: YearMonth,
  end: YearMonth,
  months: Size,
  status: Status,
  open: Bool,
  sources: List<Size>,
}

pub fn screen(case: Case, asked: Screening, jobs: [JobReport]) -> Timeline {
  proved require case.screening == asked
  proved require lemmas.are_reports_on(jobs, case)
  claim rules.all_hold(result, case, asked, jobs)

  last = case.stated_on.months().last
  period = Months { first: last - asked.months + 1, last }
  known = Evidence.new(case, asked, jobs)
  standings = List.filled_by(asked.months, at => known.standing(period.first + at))
  runs = runs_of(standings, period.first, asked.allowed_months)
  timeline = Timeline {
    start: dates.year_month(period.first),
    end: dates.year_month(period.last),
    complete: not runs.any(run => run.open),
    runs,
    explanations: asked.explanations,
  }

  spec facts = Facts { case, explanations: asked.explanations, jobs }
  proof lemmas.statuses_fit(timeline.runs, standings, period.first, asked.allowed_months, facts)
  proof lemmas.long_stretches_are_open(timeline, standings, asked)
  proof lemmas.no_harm_is_done(timeline, asked, facts)
  timeline
}

// `standings` has one for each month, from `first` on.
fn runs_of(standings: [Standing], first: Month, allowed_months: Allowance) -> List<Run> {
  claim rules.fill(result, first, first + standings.size - 1)
  claim rules.runs_are_whole(result)
  claim every run in result { is_from(run, standings, first, allowed_months) }

  var runs = List<Run>(), from = 0
  for at, standing in standings {
    invariant 0 <= from <= at and (at < standings.size or from == at)
    invariant rules.fill(runs, first, first + from - 1) and rules.runs_are_whole(runs)
    invariant every i in from..at { standings[i] == standings[at] }
    invariant if runs.last() is some(run) and from < standings.size {
      not is_alike(run, standings[from])
    }

    if at + 1 < standings.size and standings[at + 1] == standing { continue }
    runs.push(Run {
      start: dates.year_month(first + from),
      end: dates.year_month(first + at),
      months: at - from + 1,
      status: standing.status,
      open: unaccounted_around(at, standings) > allowed_months,
      sources: standing.sources,
    })

    from = at + 1
  }

  runs
}

// The length of the unbroken stretch of months that aren't accounted for, and include this one.
fn unaccounted_around(at: Size, standings: [Standing]) -> Size {
  claim every length: Int {
    if length >= 0 { (result > length) == is_in_longer(length, at, standings) }
  }

  if standings[at].status.is_accounted_for { return 0 }
  var first = at, last = at
  while first > 0 and not standings[first - 1].status.is_accounted_for { first -= 1 }
  while last + 1 < standings.size and not standings[last + 1].status.is_accounted_for { last += 1 }
  prove are_unaccounted(first, last, standings)
  last - first + 1
}
