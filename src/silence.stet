// Works out who has yet to answer about a job.
//
// A job can have two legal employers in turn, as when a temp is taken on. If just one answers, its
// dates look too short, but that's only the other's silence.
import ./dates { Months }
import ./entries { Received, Stated }
import ./rules { gives }

// A company that hasn't said whether it employed the candidate in these months. `is_dated` is
// true if it was asked about just those.
pub data Pending { company: Text, months: Months, is_dated: Bool }

// `shares_months` is true if a record here may be of another job that was held at the same time.
pub fn pending(
  stated: Stated,
  replies: [Received],
  shares_months: Bool,
  harmless_months: Size,
) -> List<Pending> {
  claim if all_answered(stated, replies) { result.is_empty() }

  answers = replies.filter(received => is_answer(received, replies))
  var waiting = replies.filter(request => not is_answer(request, replies)).flat_map(request => {
    open_months(request, stated, answers, shares_months, harmless_months).map(months => {
      Pending { company: request.reply.employer, months, is_dated: request.has_dates() }
    })
  })

  // The stated legal employer is awaited even if the case has no entry for it.
  if not answers.any(answer => answer.sender.matches(stated.payer)) {
    company = stated.job.agency else stated.job.employer
    waiting.push(Pending { company, months: stated.period.possible(), is_dated: false })
  }

  waiting
}

// The months of a request that these answers leave open. An answer settles a request about the
// whole job even if it gives fewer months, or a reminder would hide any padding.
pub fn open_months(
  request: Received,
  stated: Stated,
  answers: [Received],
  shares_months: Bool,
  harmless_months: Size,
) -> List<Months> {
  asked = request.period.possible()
  if not is_settled(request, answers, shares_months) { return [asked] }
  if takes_in_job(request, stated, harmless_months) { return [] }
  own = answers.filter(answer => answer.may_answer(request))
  asked.within(stated.months()).outside(own.map(answer => months_answered(answer, request)))
}

fn takes_in_job(request: Received, stated: Stated, harmless_months: Size) -> Bool {
  stated.months().count() - stated.months().overlap(request.period.possible()) <= harmless_months
}

// A record in years may leave the rest of them to another role, unless the request was in just
// those words. The dates on "no record" are those that it was asked about.
fn months_answered(answer: Received, request: Received) -> Months {
  if answer.period == request.period { return request.period.possible() }
  if answer.is_record() { answer.period.certain() } else { answer.given_months() }
}

// A record with no dates is of a role of its own, which no other answer dates. And the answer to a
// request about particular months can't be told from one about a second job in those months.
fn is_settled(request: Received, answers: [Received], shares_months: Bool) -> Bool {
  if request.is_record() or (shares_months and request.has_dates()) { return false }
  answers.any(answer => answer.settles(request))
}

// Whether every reply is a record with both dates, and one is from the stated legal employer.
pub spec fn all_answered(stated: Stated, replies: [Received]) -> Bool {
  replies.all(one => gives(one.reply, :start) and gives(one.reply, :end))
    and replies.any(one => one.sender.matches(stated.payer))
}

// Beside a record with dates, one without leaves open which months it's about.
fn is_answer(received: Received, replies: [Received]) -> Bool {
  match received.reply.outcome {
    :confirmed => received.has_dates() or not replies.any(other => other.is_dated_record())
    :no_record => true
    :declined | :no_response => false
  }
}

// Says whose answer could still account for these months, if anyone's could.
pub fn excuse(waiting: [Pending], months: Months) -> Text? {
  claim if waiting.is_empty() { result is none }

  silent = try waiting.first_where(one => one.months.overlap(months) > 0)
  "{silent.company} hasn't answered for this time"
}

// The same, but only for a request about particular months. Its answer would be a record of its
// own, which could bear out a date or a title that the other records don't.
pub fn dated_excuse(waiting: [Pending], months: Months) -> Text? {
  claim if waiting.is_empty() { result is none }

  excuse(waiting.filter(one => one.is_dated), months)
}
