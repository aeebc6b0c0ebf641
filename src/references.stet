// The library's entry point: `compare` takes a Case and returns its Report.
import json { Json }
import ./cases { Case, Job, Reply }
import ./entries { Entries }
import ./findings { Finding, Grade }
import ./grading
import ./pairing
import ./sharing

// The jobs are in the order that the candidate stated them.
pub data Report { jobs: List<JobReport>, unmatched: List<Listed> }

pub Report is Json

pub data JobReport { stated: Job, grade: Grade, findings: List<Finding>, replies: List<Listed> }

// A reply, and its position in the case.
pub data Listed { index: Size, reply: Reply }

pub fn compare(case: Case) -> Report {
  // Every job is reported once, as it was stated.
  claim result.jobs.size == case.jobs.size
  claim every at, job in result.jobs { job.stated == case.jobs[at] }

  // Every reply is either paired or unmatched, and is shown as it was given.
  claim every index in 0..case.replies.size {
    (any job in result.jobs { lists(job.replies, index) }) != lists(result.unmatched, index)
  }

  claim every job in result.jobs { are_from(job.replies, case) }
  claim are_from(result.unmatched, case)

  both = Entries.new(case)
  paired = pairing.pair(both.jobs, both.replies)
  jobs = List.filled_by(both.jobs.size, at => {
    replies = paired[at].map(index => both.replies[index])
    shared = sharing.shared_parts(at, both.jobs, both.replies, paired)
    found = grading.examine(both.jobs[at], replies, shared, case.tolerances)
    JobReport {
      stated: case.jobs[at],
      grade: findings.grade_of(found, case.tolerances),
      findings: found,
      replies: listed(paired[at], case.replies),
    }
  })

  Report { jobs, unmatched: listed(pairing.unmatched(paired, case.replies.size), case.replies) }
}

fn listed(indexes: [Size], replies: [Reply]) -> List<Listed> {
  indexes.map(index => Listed { index, reply: replies[index] })
}

spec fn lists(replies: [Listed], index: Int) -> Bool {
  any one in replies { one.index == index }
}

spec fn are_from(replies: [Listed], case: Case) -> Bool {
  every one in replies {
    one.index < case.replies.size and one.reply == case.replies[one.index]
  }
}
