// Decides the status of one month in a screening period, and which sources give it that.
import ./cases { Case, Reply, Screening }
import ./dates { Cover, Month }
import ./findings { Finding }
import ./indexing { positions }
import ./references { JobReport }
import ./screening_rules as rules { Facts }

// A month gets the first of these that fits.
pub table Status | is_accounted_for: Bool {
  confirmed      | true
  disputed       | false
  unconfirmed    | false
  unstated       | false
  explained      | true
  unclear        | false
  gap            | false
}

// The sources are positions in the case's replies, jobs or explanations, as the status says.
pub data Standing { status: Status, sources: List<Size> }

// The case's three lists, with the months that each entry covers worked out once.
pub type Evidence { jobs: List<GradedJob>, replies: List<Answer>, explanations: List<Cover> }

data GradedJob { cover: Cover, findings: List<Finding> }

// `jobs` has the cover of each job that the reply is paired with.
data Answer { cover: Cover?, jobs: List<Cover> }

pub spec fn Evidence.is_of(self, facts: Facts) -> Bool {
  case = facts.case
  @jobs.size == facts.jobs.size
    and @replies.size == case.replies.size
    and @explanations.size == facts.explanations.size
    and (every at, job in facts.jobs {
      @jobs[at].cover == rules.job_cover(job.stated, case) and @jobs[at].findings == job.findings
    })
    and (every at, reply in case.replies {
      @replies[at].cover == rules.record_cover(reply, case)
        and are_paired_with(at, @replies[at].jobs, facts)
    })
    and every at, one in facts.explanations {
      @explanations[at] == rules.explanation_cover(one, case)
    }
}

spec fn are_paired_with(index: Int, covers: [Cover], facts: Facts) -> Bool {
  (every cover in covers {
    any job in facts.jobs {
      rules.lists(job, index) and cover == rules.job_cover(job.stated, facts.case)
    }
  })
    and every job in facts.jobs {
      if rules.lists(job, index) { covers.has(rules.job_cover(job.stated, facts.case)) }
    }
}

pub fn Evidence.new(case: Case, asked: Screening, jobs: [JobReport]) -> Evidence {
  claim result.is_of(Facts { case, explanations: asked.explanations, jobs })

  present = case.stated_on.months().last
  covers = jobs.map(job => Cover.new(job.stated.start, job.stated.end, present))
  Evidence {
    jobs: List.filled_by(jobs.size, at => GradedJob {
      cover: covers[at],
      findings: jobs[at].findings,
    }),
    replies: List.filled_by(case.replies.size, index => Answer {
      cover: cover_of(case.replies[index], present),
      jobs: positions(jobs.size)
        .filter(at => jobs[at].replies.any(one => one.index == index))
        .map(at => covers[at]),
    }),
    explanations: asked.explanations.map(one => Cover.new(one.start, one.end, present)),
  }
}

// Only a record with both dates covers anything.
fn cover_of(reply: Reply, present: Month) -> Cover? {
  if reply.outcome != :confirmed { return none }
  Cover.new(try reply.start, try reply.end, present)
}

pub fn Evidence.standing(self, month: Month) -> Standing {
  claim every facts: Facts {
    if @is_of(facts) {
      rules.is_standing(result.status, result.sources, month, facts)
    }
  }

  for status in Status.all {
    sources = @sources(status, month)
    if not sources.is_empty() { return Standing { status, sources } }
  }

  Standing { status: :gap, sources: [] }
}

fn Evidence.sources(self, status: Status, month: Month) -> List<Size> {
  claim every facts: Facts {
    if @is_of(facts) { rules.are_sources(status, result, month, facts) }
  }

  match status {
    :confirmed => positions(@replies.size).filter(at => @replies[at].confirms(month))
    :disputed => positions(@jobs.size).filter(at => @jobs[at].is_disputed(month))
    :unconfirmed => positions(@jobs.size).filter(at => @jobs[at].cover.sure.has(month))
    :unstated => positions(@replies.size).filter(at => @replies[at].is_unstated(month))
    :explained => positions(@explanations.size).filter(at => @explanations[at].possible.has(month))
    :unclear => positions(@jobs.size).filter(at => @jobs[at].cover.possible.has(month))
    :gap => []
  }
}

// If both sides give only a year, neither says that this month of it was worked.
fn Answer.confirms(self, month: Month) -> Bool {
  record = @cover else return false
  record.possible.has(month)
    and @jobs.any(
      job => job.possible.has(month) and (job.sure.has(month) or record.sure.has(month))
    )
}

fn Answer.is_unstated(self, month: Month) -> Bool {
  @jobs.is_empty() and @cover is some(record) and record.sure.has(month)
}

fn GradedJob.is_disputed(self, month: Month) -> Bool {
  @cover.sure.has(month) and @findings.any(finding => finding.denies(month))
}
