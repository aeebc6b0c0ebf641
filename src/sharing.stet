// A candidate may list each promotion as a job where the employer keeps one record. That record
// then only has the first job's start, and the last job's end and title.
import ./entries { Received, Stated }

// The parts of a job that its records don't speak of, because they give another job's.
pub data Shared { start: Bool = false, end: Bool = false, title: Bool = false }

// Takes note that `record` is paired with both `stated` and `other`. A date that falls outside the
// record still has to be compared with it.
pub fn Shared.add(edit self, record: Received, stated: Stated, other: Stated) {
  ours = stated.period
  theirs = other.period
  if theirs.start.first < ours.start.first and record.period.start.first <= ours.start.last {
    @start = true
  }

  if theirs.end.last > ours.end.last and record.period.end.last >= ours.end.first { @end = true }

  ends_together = theirs.end.distance(ours.end) == 0
  if theirs.end.first > ours.end.last or (ends_together and record.has_title_of(other)) {
    @title = true
  }
}

pub fn shared_parts(
  job: Size,
  jobs: [Stated],
  replies: [Received],
  paired: [List<Size>],
) -> Shared {
  var shared = Shared {}
  for index in paired[job] {
    if not replies[index].is_record() { continue }
    for other, indexes in paired {
      if other != job and indexes.has(index) { shared.add(replies[index], jobs[job], jobs[other]) }
    }
  }

  shared
}
