// The rules of NOTES.md on screening. `references.compare` is proved to keep each of them.
import time { YearMonth }
import ./cases { Case, Explanation, Job, Reply, Screening }
import ./dates { Cover, Date, End, Month, Months }
import ./references { JobReport }
import ./screening { Run, Timeline }
import ./screening_evidence { Status }

pub spec fn number(month: YearMonth) -> Month { Date.month(month).months().first }

pub spec fn has(run: Run, month: Int) -> Bool { number(run.start) <= month <= number(run.end) }

// The period is as long as was asked, and each of its months is in exactly one run.
pub spec fn runs_fill_the_period(timeline: Timeline, case: Case, asked: Screening) -> Bool {
  opaque
  (first, last) = (number(timeline.start), number(timeline.end))
  case.stated_on.months() == Months { first: last, last }
    and last - first + 1 == asked.months
    and fill(timeline.runs, first, last)
}

// Whether the runs have just these months, oldest first, and no two have the same one.
pub spec fn fill(runs: [Run], first: Int, last: Int) -> Bool {
  (every month in first..last + 1 {
    any run in runs { has(run, month) }
  })
    and (every run in runs {
      first <= number(run.start) <= number(run.end) <= last
        and run.months == number(run.end) - number(run.start) + 1
    })
    and every later in 0..runs.size {
      every at in 0..later { number(runs[at].end) < number(runs[later].start) }
    }
}

// Neighboring months with the same status and sources are in one run.
pub spec fn runs_are_whole(runs: [Run]) -> Bool {
  opaque
  every at in 1..runs.size {
    runs[at - 1].status != runs[at].status or runs[at - 1].sources != runs[at].sources
  }
}

// What a month's status depends on.
pub data Facts { case: Case, explanations: List<Explanation>, jobs: List<JobReport> }

// Each month has the first status that fits, with all of its sources.
pub spec fn statuses_fit(runs: [Run], facts: Facts) -> Bool {
  opaque
  every run in runs {
    every month: Month {
      if has(run, month) { is_standing(run.status, run.sources, month, facts) }
    }
  }
}

pub spec fn is_standing(status: Status, sources: [Size], month: Month, facts: Facts) -> Bool {
  opaque
  are_sources(status, sources, month, facts)
    and (status == :gap or not sources.is_empty())
    and every earlier: Status {
      every source: Size {
        if rank(earlier) < rank(status) { not gives(earlier, source, month, facts) }
      }
    }
}

pub spec fn are_sources(status: Status, sources: [Size], month: Month, facts: Facts) -> Bool {
  (every source: Size { sources.has(source) == gives(status, source, month, facts) })
    and every at in 1..sources.size { sources[at - 1] < sources[at] }
}

spec fn rank(status: Status) -> Int {
  match status {
    :confirmed => 1
    :disputed => 2
    :unconfirmed => 3
    :unstated => 4
    :explained => 5
    :unclear => 6
    :gap => 7
  }
}

// Whether the record, job or explanation at this position would give the month this status.
pub spec fn gives(status: Status, at: Size, month: Month, facts: Facts) -> Bool {
  (case, jobs) = (facts.case, facts.jobs)
  match status {
    :confirmed => at < case.replies.size
      and record_cover(case.replies[at], case) is some(record)
      and any job in jobs {
        lists(job, at) and agree_on(month, job_cover(job.stated, case), record)
      }
    :disputed => at < jobs.size
      and job_cover(jobs[at].stated, case).sure.has(month)
      and jobs[at].findings.any(
        finding => finding.verdict is :minor | :major
          and finding.absence is some(months)
          and months.has(month)
      )
    :unconfirmed => at < jobs.size and job_cover(jobs[at].stated, case).sure.has(month)
    :unstated => at < case.replies.size
      and record_cover(case.replies[at], case) is some(record)
      and record.sure.has(month)
      and every job in jobs { not lists(job, at) }
    :explained => at < facts.explanations.size
      and explanation_cover(facts.explanations[at], case).possible.has(month)
    :unclear => at < jobs.size and job_cover(jobs[at].stated, case).possible.has(month)
    :gap => false
  }
}

spec fn agree_on(month: Month, job: Cover, record: Cover) -> Bool {
  job.possible.has(month)
    and record.possible.has(month)
    and (job.sure.has(month) or record.sure.has(month))
}

pub spec fn lists(job: JobReport, index: Int) -> Bool {
  any one in job.replies { one.index == index }
}

pub spec fn job_cover(job: Job, case: Case) -> Cover {
  Cover.new(job.start, job.end, case.stated_on.months().last)
}

pub spec fn record_cover(reply: Reply, case: Case) -> Cover? {
  (:confirmed, some(start), some(end)) = (reply.outcome, reply.start, reply.end) else return none
  Cover.new(start, end, case.stated_on.months().last)
}

pub spec fn explanation_cover(one: Explanation, case: Case) -> Cover {
  Cover.new(one.start, one.end, case.stated_on.months().last)
}

// A run is open just if it lies in a longer stretch than is allowed, and the period is complete
// just if none is.
pub spec fn long_stretches_are_open(timeline: Timeline, asked: Screening) -> Bool {
  opaque
  timeline.complete == timeline.runs.all(run => not run.open) and every run in timeline.runs {
    run.open == any stretch: Months { opens(stretch, run, timeline, asked.allowed_months) }
  }
}

pub spec fn opens(stretch: Months, run: Run, timeline: Timeline, allowed_months: Int) -> Bool {
  stretch.first <= number(run.start)
    and number(run.end) <= stretch.last
    and stretch.count() > allowed_months
    and is_unaccounted(stretch, timeline)
}

// Whether these months are all in the period, and none is confirmed or explained.
pub spec fn is_unaccounted(stretch: Months, timeline: Timeline) -> Bool {
  number(timeline.start) <= stretch.first
    and stretch.last <= number(timeline.end)
    and every run in timeline.runs {
      if run.status is :confirmed | :explained {
        number(run.end) < stretch.first or stretch.last < number(run.start)
      }
    }
}

// The rest are the harms that must never happen. They go by the dates as written, and not by Cover.

// A confirmed run has a source, and each is a record that gives both dates, and takes in the run.
pub spec fn only_records_confirm(runs: [Run], case: Case) -> Bool {
  opaque
  every run in runs {
    if run.status == :confirmed {
      not run.sources.is_empty()
        and every at in run.sources { at < case.replies.size and takes_in(case.replies[at], run) }
    }
  }
}

pub spec fn takes_in(reply: Reply, run: Run) -> Bool {
  (:confirmed, some(start), some(end)) = (reply.outcome, reply.start, reply.end) else return false
  reaches(start, end, number(run.start)) and reaches(start, end, number(run.end))
}

pub spec fn reaches(start: Date, end: End, month: Month) -> Bool {
  start.months().first <= month and if end is :on(date) { month <= date.months().last }
}

// No month that a stated job may cover is a gap.
pub spec fn no_job_is_a_gap(runs: [Run], case: Case) -> Bool {
  opaque
  every run in runs {
    every month: Month {
      if run.status == :gap and has(run, month) {
        every job in case.jobs { not reaches(job.start, job.end, month) }
      }
    }
  }
}

// A disputed run has a source, and each is a job that's graded as a difference.
pub spec fn only_differences_dispute(runs: [Run], jobs: [JobReport]) -> Bool {
  opaque
  every run in runs {
    if run.status == :disputed {
      not run.sources.is_empty() and every at in run.sources {
        at < jobs.size and jobs[at].grade is :minor_difference | :major_difference
      }
    }
  }
}

// All of the rules above.
pub spec fn all_hold(timeline: Timeline, case: Case, asked: Screening, jobs: [JobReport]) -> Bool {
  opaque
  runs_fill_the_period(timeline, case, asked)
    and runs_are_whole(timeline.runs)
    and statuses_fit(timeline.runs, Facts { case, explanations: asked.explanations, jobs })
    and long_stretches_are_open(timeline, asked)
    and only_records_confirm(timeline.runs, case)
    and no_job_is_a_gap(timeline.runs, case)
    and only_differences_dispute(timeline.runs, jobs)
}
