// README.md's example of the library.
fn needs_an_answer(source: Str) -> List<Text> {
  report = compare(Case.from_json(source))
  report.jobs
    .filter(job => job.grade is :minor_difference | :major_difference)
    .map(job => job.stated.company())
}

const two_jobs = `
  {
    "stated_on": "2027-01",
    "jobs": [
      {"employer": "Acme", "title": "Clerk", "start": "2015", "end": "2018"},
      {"employer": "Globex", "title": "Clerk", "start": "2018", "end": "present"}
    ],
    "replies": [{"employer": "Globex", "outcome": "no_record"}]
  }
  `

test "a caller can list the jobs that need an answer" {
  expect needs_an_answer(two_jobs) == ["Globex"]
}
