// Accounts for each month of a screening period, once the jobs have been paired and graded.
import json { Json }
import time { YearMonth }
import ./cases { Case, Explanation, Screening }
import ./dates { Month, Months }
import ./evidence { Evidence, Standing, Status }
import ./references { JobReport }

// The runs are oldest first. The explanations are kept for their reasons, and aren't in the JSON.
pub data Timeline {
  start: YearMonth,
  end: YearMonth,
  complete: Bool,
  runs: List<Run>,
  explanations: List<Explanation> = [],
}

pub Timeline is Json { skip explanations }

// Consecutive months with the same status and sources.
pub data Run {
  start: YearMonth,
  end: YearMonth,
  months: Size,
  status: Status,
  open: Bool,
  sources: List<Size>,
}

pub fn screen(case: Case, asked: Screening, jobs: [JobReport]) -> Timeline {
  last = case.stated_on.months().last
  period = Months { first: last - asked.months + 1, last }
  known = Evidence.new(case, asked, jobs)
  standings = List.filled_by(asked.months, at => known.standing(period.first + at))
  runs = runs_of(standings, period.first, asked.allowed_months)
  Timeline {
    start: dates.year_month(period.first),
    end: dates.year_month(period.last),
    complete: not runs.any(run => run.open),
    runs,
    explanations: asked.explanations,
  }
}

// `standings` has one for each month, from `first` on.
fn runs_of(standings: [Standing], first: Month, allowed_months: Int) -> List<Run> {
  var runs = List<Run>(), from = 0
  for at, standing in standings {
    if at + 1 < standings.size and standings[at + 1] == standing { continue }
    runs.push(Run {
      start: dates.year_month(first + from),
      end: dates.year_month(first + at),
      months: at - from + 1,
      status: standing.status,
      open: unaccounted_around(at, standings) > allowed_months,
      sources: standing.sources,
    })

    from = at + 1
  }

  runs
}

// The length of the unbroken stretch of months that aren't accounted for, and include this one.
fn unaccounted_around(at: Size, standings: [Standing]) -> Size {
  if standings[at].status.is_accounted_for { return 0 }
  var first = at, last = at
  while first > 0 and not standings[first - 1].status.is_accounted_for { first -= 1 }
  while last + 1 < standings.size and not standings[last + 1].status.is_accounted_for { last += 1 }
  last - first + 1
}
