// An agency that denies a placement, though it has the candidate on its books.
import ./cases { Job, Reply, Tolerances }
import ./references { Listed, compare }
import ./reports { grade_labels, graded }
import ./samples { case_of, job, record, reply }

fn placement() -> Job { job("Globex", "Clerk", "2024-01", "present", agency: "Hays") }

// Hays says that the candidate was on its books, and not where.
fn on_books(start: Str = "2024-01") -> Reply { record("Hays", "Clerk", start, "present") }

fn never_placed(start: Str = "2024-01", end: Str = "present") -> Reply {
  reply("Hays", :no_record, start, end, client: "Globex")
}

test "an agency's record with no client doesn't verify a placement that it denies" {
  (start, end) = each(("2024-01", "present"), ("", ""), ("2024-02", "present"))
  replies: List<Reply> = [on_books(), never_placed(start, end)]
  both = each(replies, replies + [reply("Globex", :no_record, start, end)])
  expect graded([placement()], both) == "major difference, employer major"
  expect graded([placement()], both, Tolerances { no_record: :minor })
    == "minor difference, employer minor"

  report = compare(case_of([placement()], both))
  expect report.jobs[0].findings[0].reported == "no record at Hays"
  expect report.unmatched == [Listed { index: 0, reply: on_books() }]
}

test "a placement stays verified if the record names the client, or the agency denies another" {
  (kept, denial) = each(
    (record("Hays", "Clerk", "2024-01", "present", client: "Globex"), never_placed()),
    (on_books(), reply("Globex", :no_record, "2024-01", "present")),
    (on_books(), never_placed("2015-01", "2016-12")),
    (on_books(), reply("Hays", :no_record, client: "Acme")),
    (on_books(), reply("Adecco", :no_record, client: "Globex")),
  )

  expect grade_labels([placement()], [kept, denial]) == "verified"
}

test "denying one placement changes nothing about the agency's others" {
  jobs: List<Job> = [job("Acme", "Temp", "2020-01", "2023-12", agency: "Hays"), placement()]
  expect grade_labels(jobs, [on_books("2020-01"), never_placed()]) == "verified; major difference"
  expect grade_labels(jobs, [on_books(), never_placed()]) == "unverified; major difference"
}
