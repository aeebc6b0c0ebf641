// Proves the rules of screening_rules.stet from the claims of the code that makes the runs.
import ./cases { Case, Screening }
import ./dates { Month, Months }
import ./references { JobReport }
import ./rules as job_rules
import ./screening { Run, Timeline }
import ./screening_evidence { Standing }
import ./screening_rules as rules { Facts, number }

pub spec fn are_reports_on(jobs: [JobReport], case: Case) -> Bool {
  jobs.size == case.jobs.size and every at, job in jobs {
    job.stated == case.jobs[at] and job_rules.grade_follows_findings(job)
  }
}

pub spec fn is_alike(run: Run, standing: Standing) -> Bool {
  run.status == standing.status and run.sources == standing.sources
}

pub spec fn is_from(run: Run, standings: [Standing], first: Month, allowed_months: Int) -> Bool {
  (from, to) = (number(run.start) - first, number(run.end) - first)
  0 <= from <= to < standings.size
    and (every at in from..to + 1 { is_alike(run, standings[at]) })
    and run.open == is_in_longer(allowed_months, to, standings)
}

// Whether the month is in a stretch of more than `length` that aren't accounted for.
pub spec fn is_in_longer(length: Int, at: Int, standings: [Standing]) -> Bool {
  any first in 0..at + 1 {
    any last in at..standings.size {
      last - first + 1 > length and are_unaccounted(first, last, standings)
    }
  }
}

pub spec fn are_unaccounted(first: Int, last: Int, standings: [Standing]) -> Bool {
  every at, standing in standings {
    if first <= at <= last { not standing.status.is_accounted_for }
  }
}

pub proof fn statuses_fit(
  runs: [Run],
  standings: [Standing],
  first: Month,
  allowed_months: Int,
  facts: Facts,
) {
  require every run in runs { is_from(run, standings, first, allowed_months) }
  require every at, one in standings {
    Month.of(first + at) is some(month) and rules.is_standing(one.status, one.sources, month, facts)
  }

  claim rules.statuses_fit(runs, facts)
}

spec fn is_made_of(timeline: Timeline, standings: [Standing], allowed_months: Int) -> Bool {
  (first, last) = (number(timeline.start), number(timeline.end))
  last - first + 1 == standings.size
    and rules.fill(timeline.runs, first, last)
    and every run in timeline.runs { is_from(run, standings, first, allowed_months) }
}

pub proof fn long_stretches_are_open(timeline: Timeline, standings: [Standing], asked: Screening) {
  require is_made_of(timeline, standings, asked.allowed_months)
  require timeline.complete == not timeline.runs.any(run => run.open)
  claim rules.long_stretches_are_open(timeline, asked)

  prove every run in timeline.runs {
    run.open == any stretch: Months { rules.opens(stretch, run, timeline, asked.allowed_months) }
  } by {
    open_just_in_a_long_stretch(run, timeline, standings, asked.allowed_months)
  }
}

proof fn open_just_in_a_long_stretch(
  run: Run,
  timeline: Timeline,
  standings: [Standing],
  allowed_months: Int,
) {
  require is_made_of(timeline, standings, allowed_months)
  require is_from(run, standings, number(timeline.start), allowed_months)
  claim run.open == any stretch: Months { rules.opens(stretch, run, timeline, allowed_months) }

  spec first = number(timeline.start)
  spec (from, to) = (number(run.start) - first, number(run.end) - first)
  prove every stretch: Months {
    if rules.opens(stretch, run, timeline, allowed_months) { run.open }
  } by {
    if rules.opens(stretch, run, timeline, allowed_months) {
      is_unaccounted_by_month(stretch, timeline, standings, allowed_months)
    }
  }

  prove every early in 0..to + 1 {
    every late in to..standings.size {
      if late - early + 1 > allowed_months and are_unaccounted(early, late, standings) {
        any stretch: Months { rules.opens(stretch, run, timeline, allowed_months) }
      }
    }
  } by {
    // The run's earlier months have the same status, so the stretch can take them in.
    spec whole = Months { first: first + min(early, from), last: first + late }
    is_unaccounted_by_month(whole, timeline, standings, allowed_months)
    prove if late - early + 1 > allowed_months and are_unaccounted(early, late, standings) {
      are_unaccounted(min(early, from), late, standings)
        and rules.opens(whole, run, timeline, allowed_months)
    }
  }
}

proof fn is_unaccounted_by_month(
  stretch: Months,
  timeline: Timeline,
  standings: [Standing],
  allowed_months: Int,
) {
  spec first = number(timeline.start)

  require is_made_of(timeline, standings, allowed_months)
  require first <= stretch.first <= stretch.last <= number(timeline.end)

  claim rules.is_unaccounted(stretch, timeline)
    == are_unaccounted(stretch.first - first, stretch.last - first, standings)

  prove every at, standing in standings {
    any run in timeline.runs { rules.has(run, first + at) and is_alike(run, standing) }
  }

  prove every run in timeline.runs {
    if stretch.first <= number(run.end) and number(run.start) <= stretch.last {
      is_alike(run, standings[max(stretch.first, number(run.start)) - first])
    }
  }
}

pub proof fn no_harm_is_done(timeline: Timeline, asked: Screening, facts: Facts) {
  require are_reports_on(facts.jobs, facts.case)
  require rules.runs_fill_the_period(timeline, facts.case, asked),
    rules.statuses_fit(timeline.runs, facts)
  claim rules.only_records_confirm(timeline.runs, facts.case)
  claim rules.no_job_is_a_gap(timeline.runs, facts.case)
  claim rules.only_differences_dispute(timeline.runs, facts.jobs)

  prove every run in timeline.runs {
    rules.is_standing(run.status, run.sources, number(run.start), facts)
      and rules.is_standing(run.status, run.sources, number(run.end), facts)
  }

  prove every run in timeline.runs {
    every month: Month {
      if run.status == :gap and rules.has(run, month) {
        every at, job in facts.case.jobs {
          not rules.gives(:unclear, at, month, facts)
            and not rules.reaches(job.start, job.end, month)
        }
      }
    }
  }
}
