// The library's entry point: `compare` takes a Case and returns its Report.
import json { Json }
import ./cases { Case, Job, Reply }
import ./entries { Entries }
import ./findings { Finding, Grade }
import ./grading
import ./pairing
import ./sharing

// The jobs are in the order that the candidate stated them.
pub data Report { jobs: List<JobReport>, unmatched: List<Listed> }

pub Report is Json

pub data JobReport { stated: Job, grade: Grade, findings: List<Finding>, replies: List<Listed> }

// A reply, and its position in the case.
pub data Listed { index: Size, reply: Reply }

pub fn compare(case: Case) -> Report {
  both = Entries.new(case)
  paired = pairing.pair(both.jobs, both.replies)
  jobs = List.filled_by(both.jobs.size, at => {
    replies = paired[at].map(index => both.replies[index])
    shared = sharing.shared_parts(at, both.jobs, both.replies, paired)
    found = grading.examine(both.jobs[at], replies, shared, case.tolerances)
    JobReport {
      stated: case.jobs[at],
      grade: findings.grade_of(found, case.tolerances),
      findings: found,
      replies: listed(paired[at], case.replies),
    }
  })

  Report { jobs, unmatched: listed(pairing.unmatched(paired, case.replies.size), case.replies) }
}

fn listed(indexes: [Size], replies: [Reply]) -> List<Listed> {
  indexes.map(index => Listed { index, reply: replies[index] })
}
