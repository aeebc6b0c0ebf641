// Generated careers, where the truth is known.
import ./cases { Case, Job, Reply, Tolerances }
import ./dates { Date, Months }
import ./references { compare }
import ./samples { Company, Length, Title, case_of, date, job, record, reply, weights }

// How a role follows the one before. After a promotion, the company stays the same.
type Move = promotion | promotion_stated_apart | new_job(Company, gap: Length)

type Answer = full | years_only | no_title | no_start | no_end | declined | no_response

data Role {
  move: Move,
  title: Title,
  months: Length,
  is_temp: Bool,
  answer: Answer,
  states_years: Bool,
}

type Career = List<Role> where it.size <= 6

fn reply_about(role: Role, company: Company, first: Int, last: Int) -> Reply {
  (employer, client) = if role.is_temp { ("Hays", company.name) } else { (company.name, "") }
  title = role.title.name
  start = date(first, role.answer == :years_only)
  end = date(last, role.answer == :years_only)
  match role.answer {
    :full | :years_only => record(employer, title, start, end, client)
    :no_title => record(employer, "", start, end, client)
    :no_start => record(employer, title, "", end, client)
    :no_end => record(employer, title, start, "", client)
    :declined => reply(employer, :declined, start, end, client)
    :no_response => reply(employer, :no_response, start, end, client)
  }
}

// The candidate and the employers all tell the truth, as far as they say anything.
fn told_truthfully(career: [Role]) -> Case {
  var jobs = List<Job>(), replies = List<Reply>(), company = Company.acme
  var next = 1980 * 12, job_start = next
  for role in career {
    if role.move is :new_job(employer, gap) {
      company = employer
      next += gap
    }

    if role.move is :promotion { _ = jobs.pop() } else { job_start = next }
    last = next + role.months - 1
    jobs.push(
      job(
        company.name,
        role.title.name,
        date(job_start, role.states_years),
        date(last, role.states_years),
      )
    )
    replies.push(reply_about(role, company, next, last))
    next = last + 1
  }

  Case { ..case_of(jobs, replies), tolerances: Tolerances { harmless_months: 0, minor_months: 0 } }
}

test "an honest candidate has no difference to answer" (career: Career) {
  expect weights(told_truthfully(career)).all(one => one == 0)
}

test "an honest candidate is verified if every reply is complete" (career: Career) {
  report = compare(told_truthfully(career.map(role => Role { ..role, answer: :full })))
  expect report.jobs.all(one => one.grade == :verified)
  expect report.unmatched.is_empty()
}

// Whether the reply confirms this month by the dates that it gives.
fn vouches_for(answer: Reply, month: Int, stated_on: Date) -> Bool {
  var given = List<Months>()
  if answer.start is some(start) { given.push(start.months()) }
  if answer.end is some(end) { given.push(end.months(stated_on)) }
  answer.outcome == :confirmed
    and given.any(months => months.first <= month)
    and given.any(months => month <= months.last)
}

test "every month of a verified job is confirmed by dates that were given" (career: Career) {
  case = told_truthfully(career)
  for one in compare(case).jobs.filter(each_job => each_job.grade == :verified) {
    months = one.stated.period(case.stated_on).certain()
    for month in months.first..=months.last {
      expect one.replies.any(listed => vouches_for(listed.reply, month, case.stated_on))
    }
  }
}

test "a start that's put back by years is found" (career: Career) {
  var case = told_truthfully(career.map(role => Role { ..role, answer: :full, is_temp: false }))
  if case.jobs.is_empty() { return }
  case.jobs[0].start = :year(1975)
  grade = compare(case).jobs[0].grade

  // If another job is only stated in years, the first one's record may seem to be that job's.
  expect grade == :major_difference
    or (grade == :unverified and career.any(role => role.states_years))
}
