// Works out who has yet to answer about a job.
//
// A job can have two legal employers in turn, as when a temp is taken on. If just one answers, its
// dates look too short, but that's only the other's silence.
import ./dates { Months }
import ./entries { Received, Stated }

// A company that hasn't said whether it employed the candidate in these months. `is_dated` is
// true if it was asked about just those.
pub data Pending { company: Text, months: Months, is_dated: Bool }

pub fn pending(stated: Stated, replies: [Received]) -> List<Pending> {
  answers = replies.filter(received => is_answer(received, replies))
  var waiting = replies
    .filter(request => not is_answer(request, replies))
    .filter(request => not answers.any(answer => answer.settles(request)))
    .map(request => Pending {
      company: request.reply.employer,
      months: request.period.possible(),
      is_dated: request.has_dates(),
    })

  // The stated legal employer is awaited even if the case has no entry for it.
  if not answers.any(answer => answer.sender.matches(stated.payer)) {
    company = stated.job.agency else stated.job.employer
    waiting.push(Pending { company, months: stated.period.possible(), is_dated: false })
  }

  waiting
}

// Beside a record with dates, one without leaves open which months it's about.
fn is_answer(received: Received, replies: [Received]) -> Bool {
  match received.reply.outcome {
    :confirmed =>
      received.has_dates() or not replies.any(other => other.is_record() and other.has_dates())
    :no_record => true
    :declined | :no_response => false
  }
}

// Says whose answer could still account for these months, if anyone's could.
pub fn excuse(waiting: [Pending], months: Months) -> Text? {
  silent = try waiting.first_where(one => one.months.overlap(months) > 0)
  "{silent.company} hasn't answered for this time"
}

// The same, but only for a request about particular months. Its answer would be a record of its
// own, which could bear out a date or a title that the other records don't.
pub fn dated_excuse(waiting: [Pending], months: Months) -> Text? {
  excuse(waiting.filter(one => one.is_dated), months)
}
