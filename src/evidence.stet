// Decides the status of one month in a screening period, and which sources give it that.
import ./cases { Case, Reply, Screening }
import ./dates { Cover, Month }
import ./findings { Finding }
import ./pairing { positions }
import ./references { JobReport }

// A month gets the first of these that fits.
pub table Status | is_accounted_for: Bool {
  confirmed      | true
  disputed       | false
  unconfirmed    | false
  unstated       | false
  explained      | true
  unclear        | false
  gap            | false
}

// The sources are positions in the case's replies, jobs or explanations, as the status says.
pub data Standing { status: Status, sources: List<Size> }

// The case's three lists, with the months that each entry covers worked out once.
pub type Evidence { jobs: List<Tenure>, replies: List<Answer>, explanations: List<Cover> }

data Tenure { cover: Cover, findings: List<Finding> }

// `jobs` has the cover of each job that the reply is paired with.
data Answer { cover: Cover?, jobs: List<Cover> }

pub fn Evidence.new(case: Case, asked: Screening, jobs: [JobReport]) -> Evidence {
  present = case.stated_on.months().last
  covers = jobs.map(job => Cover.new(job.stated.start, job.stated.end, present))
  Evidence {
    jobs: List.filled_by(jobs.size, at => Tenure {
      cover: covers[at],
      findings: jobs[at].findings,
    }),
    replies: List.filled_by(case.replies.size, index => Answer {
      cover: cover_of(case.replies[index], present),
      jobs: positions(jobs.size)
        .filter(at => jobs[at].replies.any(one => one.index == index))
        .map(at => covers[at]),
    }),
    explanations: asked.explanations.map(one => Cover.new(one.start, one.end, present)),
  }
}

// Only a record with both dates covers anything.
fn cover_of(reply: Reply, present: Month) -> Cover? {
  if reply.outcome != :confirmed { return none }
  Cover.new(try reply.start, try reply.end, present)
}

pub fn Evidence.standing(self, month: Month) -> Standing {
  for status in Status.all {
    sources = @sources(status, month)
    if not sources.is_empty() { return Standing { status, sources } }
  }

  Standing { status: :gap, sources: [] }
}

fn Evidence.sources(self, status: Status, month: Month) -> List<Size> {
  match status {
    :confirmed => positions(@replies.size).filter(at => @replies[at].confirms(month))
    :disputed => positions(@jobs.size).filter(at => @jobs[at].is_disputed(month))
    :unconfirmed => positions(@jobs.size).filter(at => @jobs[at].cover.sure.has(month))
    :unstated => positions(@replies.size).filter(at => @replies[at].is_unstated(month))
    :explained => positions(@explanations.size).filter(at => @explanations[at].possible.has(month))
    :unclear => positions(@jobs.size).filter(at => @jobs[at].cover.possible.has(month))
    :gap => []
  }
}

// If both sides give only a year, neither says that this month of it was worked.
fn Answer.confirms(self, month: Month) -> Bool {
  record = @cover else return false
  record.possible.has(month)
    and @jobs.any(
      job => job.possible.has(month) and (job.sure.has(month) or record.sure.has(month))
    )
}

fn Answer.is_unstated(self, month: Month) -> Bool {
  @jobs.is_empty() and @cover is some(record) and record.sure.has(month)
}

fn Tenure.is_disputed(self, month: Month) -> Bool {
  @cover.sure.has(month) and @findings.any(finding => finding.denies(month))
}
