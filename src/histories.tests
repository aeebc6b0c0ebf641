// The jobs and records that the tests of several rules start from.
import ./cases { Job, Reply }
import ./samples { job, record }

pub fn clerk() -> Job { job("Acme", "Clerk", "2015-03", "2018-06") }

// The first months of clerk(), before Acme took the candidate on.
pub fn temping() -> Reply { record("Hays", "Temp", "2015-03", "2015-11", client: "Acme") }

pub fn taken_on() -> Reply { record("Acme", "Clerk", "2015-12", "2018-06") }

pub fn promoted() -> List<Job> {
  [job("Acme", "Clerk", "2015-03", "2018-06"), job("Acme", "Manager", "2018-07", "2021-01")]
}

pub fn manager_from(start: Str) -> Reply { record("Acme", "Manager", start, "") }

pub fn promoted_soon(agency: Str = "") -> List<Job> {
  [job("Acme", "Clerk", "2015-03", "2016-06", agency), job("Acme", "Manager", "2016-07", "2021-01")]
}

pub fn clerk_until_2022() -> Job { job("Acme", "Clerk", "2015-01", "2022-12") }

// A clerk who was only a director for the last two months.
pub fn late_promotion(start: Str = "2012-01") -> List<Reply> {
  [record("Acme", "Clerk", start, "2022-10"), record("Acme", "Director", "2022-11", "2022-12")]
}
