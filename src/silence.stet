// Works out who has yet to answer about a job.
//
// A job can have two legal employers in turn, as when a temp is taken on. If just one answers, its
// dates look too short, but that's only the other's silence.
import ./dates { Month, Months }
import ./entries { Received, Stated }
import ./rules { gives }

// A company that hasn't said whether it employed the candidate in these months. `is_dated` is
// true if it was asked about just those.
pub data Pending { company: Text, months: Months, is_dated: Bool }

// `has_overlap` is true if a record here may be of another job that was held at the same time. It
// then settles no request with dates. That's only known once every job is paired, so pairing passes
// false, and takes each record for the job's own.
pub fn pending(
  stated: Stated,
  replies: [Received],
  harmless_months: Size,
  has_overlap: Bool,
) -> List<Pending> {
  claim if all_answered(stated, replies) { result.is_empty() }
  claim has_open_months(result, stated, replies, harmless_months)

  answers = replies.filter(received => is_answer(received, replies))
  var waiting = List<Pending>()
  for at, request in replies {
    invariant every month: Month {
      every done in replies[..at] {
        if done.reply.outcome.is_silence
            and is_unanswered(month, done, stated, replies, harmless_months) {
          awaits(waiting, month)
        }
      }
    }

    if is_answer(request, replies) { continue }
    (company, is_dated) = (request.reply.employer, request.has_dates())
    open = open_months(request, stated, answers, harmless_months, has_overlap)
    waiting.append(open.map(months => Pending { company, months, is_dated }))
  }

  // The stated legal employer is awaited even if the case has no entry for it.
  if not answers.any(answer => answer.sender.matches(stated.payer)) {
    company = stated.job.agency else stated.job.employer
    waiting.push(Pending { company, months: stated.period.possible(), is_dated: false })
  }

  waiting
}

// Whether a request about part of the job has this month, and no answer from its sender does.
pub spec fn is_open(
  month: Month,
  stated: Stated,
  replies: [Received],
  harmless_months: Size,
) -> Bool {
  opaque
  replies.any(
    request => request.reply.outcome.is_silence
      and is_unanswered(month, request, stated, replies, harmless_months)
  )
}

pub spec fn is_unanswered(
  month: Month,
  request: Received,
  stated: Stated,
  replies: [Received],
  harmless_months: Size,
) -> Bool {
  request.has_dates()
    and stated.period.possible().has(month)
    and request.period.possible().within(stated.months_so_far()).has(month)
    and not takes_in_job(request, stated, harmless_months)
    and not replies.any(
      one => one.sender.matches(request.sender)
        and not one.reply.outcome.is_silence
        and months_answered(one, request).has(month)
    )
}

pub spec fn has_open_months(
  waiting: [Pending],
  stated: Stated,
  replies: [Received],
  harmless_months: Size,
) -> Bool {
  opaque
  every month: Month {
    if is_open(month, stated, replies, harmless_months) {
      stated.period.possible().has(month) and awaits(waiting, month)
    }
  }
}

pub spec fn awaits(waiting: [Pending], month: Month) -> Bool {
  waiting.any(one => one.is_dated and one.months.has(month))
}

// The months of a request that these answers leave open. An answer settles a request about the
// whole job even if it gives fewer months, or a reminder would hide any padding.
pub fn open_months(
  request: Received,
  stated: Stated,
  answers: [Received],
  harmless_months: Size,
  has_overlap: Bool,
) -> List<Months> {
  claim every month: Month {
    if answers.all(one => not one.reply.outcome.is_silence)
        and is_unanswered(month, request, stated, answers, harmless_months) {
      dates.is_in(month, result)
    }
  }

  asked = request.period.possible()
  if not is_settled(request, answers, has_overlap) { return [asked] }
  if takes_in_job(request, stated, harmless_months) { return [] }
  own = answers.filter(answer => answer.may_answer(request))
  asked.within(stated.months_so_far()).outside(own.map(answer => months_answered(answer, request)))
}

fn takes_in_job(request: Received, stated: Stated, harmless_months: Size) -> Bool {
  stated.months_so_far().count() - stated.months_so_far().overlap(request.period.possible())
    <= harmless_months
}

// A record in years may leave the rest of them to another role, unless the request was in just
// those words. The dates on "no record" are those that it was asked about.
fn months_answered(answer: Received, request: Received) -> Months {
  if answer.period == request.period { return request.period.possible() }
  if answer.is_record() { answer.period.certain() } else { answer.given_months() }
}

// A record with no dates is of a role of its own, which no other answer dates. And the answer to a
// request about particular months can't be told from one about a second job in those months.
fn is_settled(request: Received, answers: [Received], has_overlap: Bool) -> Bool {
  if request.is_record() or (has_overlap and request.has_dates()) { return false }
  answers.any(answer => answer.settles(request))
}

// Whether every reply is a record with both dates, and one is from the stated legal employer.
pub spec fn all_answered(stated: Stated, replies: [Received]) -> Bool {
  replies.all(one => gives(one.reply, :start) and gives(one.reply, :end))
    and replies.any(one => one.sender.matches(stated.payer))
}

// Beside a record with dates, one without leaves open which months it's about.
fn is_answer(received: Received, replies: [Received]) -> Bool {
  match received.reply.outcome {
    :confirmed => received.has_dates() or not replies.any(other => other.is_dated_record())
    :no_record => true
    :declined | :no_response => false
  }
}

// Says whose answer could still account for these months, if anyone's could.
pub fn excuse(waiting: [Pending], months: Months) -> Text? {
  claim if waiting.is_empty() { result is none }

  silent = try waiting.first_where(one => one.months.overlap(months) > 0)
  "{silent.company} hasn't answered for this time"
}

// The same, but only for a request about particular months. Its answer would be a record of its
// own, which could bear out a date or a title that the other records don't.
pub fn dated_excuse(waiting: [Pending], months: Months) -> Text? {
  claim if waiting.is_empty() { result is none }

  excuse(waiting.filter(one => one.is_dated), months)
}
