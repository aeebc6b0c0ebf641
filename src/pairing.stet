// Decides which replies belong to which stated jobs.
import ./entries { Received, Stated }

// Returns the positions of each job's replies, in order.
pub fn pair(jobs: [Stated], replies: [Received]) -> List<List<Size>> {
  homes = replies.map(received => home_of(received, jobs))
  positions(jobs.size).map(job => positions(replies.size).filter(at => {
    if replies[at].is_record() { homes[at] == job } else { may_describe(replies[at], jobs[job]) }
  }))
}

// Returns the positions of the replies that no job has.
pub fn unmatched(paired: [List<Size>], reply_count: Size) -> List<Size> {
  positions(reply_count).filter(at => not paired.any(replies => replies.has(at)))
}

fn positions(count: Size) -> List<Size> { List.filled_by(count, at => at) }

fn may_describe(received: Received, stated: Stated) -> Bool {
  received.is_about(stated) and received.period.coincides_with(stated.period)
}

// The job that a record describes best. A tie goes to the later job, since an employer that gives
// no dates is likeliest to describe the last role.
fn home_of(record: Received, jobs: [Stated]) -> Size? {
  positions(jobs.size).filter(job => may_describe(record, jobs[job])).max_by(job => {
    stated = jobs[job]
    (record.has_title_of(stated), -record.period.distance(stated.period), stated.period.start.first)
  })
}
