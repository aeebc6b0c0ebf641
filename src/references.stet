// The library's entry point: `compare` takes a Case and returns its Report.
import json { Json }
import ./cases { Case, Job, Reply }
import ./dates { Date }
import ./doubts { Pairs }
import ./entries { Entries }
import ./findings { Field, Finding, Grade }
import ./grading
import ./pairing
import ./sharing

// The jobs are in the order that the candidate stated them.
pub data Report { jobs: List<JobReport>, unmatched: List<Listed> }

pub Report is Json

pub data JobReport { stated: Job, grade: Grade, findings: List<Finding>, replies: List<Listed> }

// A reply, and its position in the case.
pub data Listed { index: Size, reply: Reply }

pub fn compare(case: Case) -> Report {
  // Every job is reported once, as it was stated.
  claim result.jobs.size == case.jobs.size
  claim every at, job in result.jobs { job.stated == case.jobs[at] }

  // Every reply is either paired or unmatched, and is shown as it was given.
  claim every index in 0..case.replies.size {
    (any job in result.jobs { lists(job.replies, index) }) != lists(result.unmatched, index)
  }

  claim every job in result.jobs { are_from(job.replies, case) }
  claim are_from(result.unmatched, case)

  // A job that only met with silence is unverified, and nothing in it is called a discrepancy.
  claim every job in result.jobs {
    if job.replies.all(one => one.reply.outcome is :declined | :no_response) {
      job.grade == :unverified and job.findings.all(finding => finding.verdict == :unconfirmed)
    }
  }

  // A job has a difference just if one of its findings does, and that shows the employer's version.
  claim every job in result.jobs {
    (job.grade == :major_difference) == job.findings.any(finding => finding.verdict == :major)
      and (job.grade is :minor_difference | :major_difference)
        == job.findings.any(finding => finding.verdict is :minor | :major)
  }

  claim every job in result.jobs {
    every finding in job.findings {
      if finding.verdict is :minor | :major { finding.reported is not none }
    }
  }

  // A job is only verified if an employer confirmed it, and gave both a start and an end.
  claim every job in result.jobs {
    if job.grade == :verified {
      job.replies.any(one => {
        one.reply.outcome == :confirmed
          and one.reply.start is not none
          and one.reply.end is not none
      })
    }
  }

  // If one side gives a year and the other a date in it, they agree.
  claim every job in result.jobs {
    every one in job.replies {
      every finding in job.findings {
        if shares_year(job.stated, one.reply, finding.field) { finding.verdict == :agrees }
      }
    }
  }

  both = Entries.new(case)
  paired = pairing.pair(both.jobs, both.replies)
  jobs = List.filled_by(both.jobs.size, at => {
    replies = paired[at].map(index => both.replies[index])
    shared =
      sharing.shared_parts(at, both.jobs, both.replies, paired, case.tolerances.harmless_months)
    examined = grading.examine(both.jobs[at], replies, shared, case.tolerances)
    excuse = if examined.any(finding => finding.verdict.is_discrepancy) {
      Pairs { jobs: both.jobs, replies: both.replies, paired }.excuse(at, case.tolerances)
    } else {
      none
    }

    found = examined.map(finding => finding.unless(excuse))
    JobReport {
      stated: case.jobs[at],
      grade: findings.grade_of(found, case.tolerances),
      findings: found,
      replies: listed(paired[at], case.replies),
    }
  })

  Report { jobs, unmatched: listed(pairing.unmatched(paired, case.replies.size), case.replies) }
}

fn listed(indexes: [Size], replies: [Reply]) -> List<Listed> {
  indexes.map(index => Listed { index, reply: replies[index] })
}

spec fn lists(replies: [Listed], index: Int) -> Bool {
  any one in replies { one.index == index }
}

spec fn are_from(replies: [Listed], case: Case) -> Bool {
  every one in replies {
    one.index < case.replies.size and one.reply == case.replies[one.index]
  }
}

spec fn shares_year(job: Job, reply: Reply, field: Field) -> Bool {
  reply.outcome == :confirmed and match field {
    :start => reply.start is some(start) and is_one_year(job.start, start)
    :end => job.end is :on(ours) and reply.end is some(:on(theirs)) and is_one_year(ours, theirs)
    :employer | :continuity | :title => false
  }
}

spec fn is_one_year(a: Date, b: Date) -> Bool {
  (a is :year(_) or b is :year(_)) and year_of(a) == year_of(b)
}

spec fn year_of(date: Date) -> Int {
  match date {
    :year(year) => year
    :month(month) => month.year
    :day(day) => day.year
  }
}
