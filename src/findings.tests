// Which months a difference denies.
import ./cases { Reply }
import ./references { compare }
import ./samples { case_of, job, record, reply }

// The months of 2015, from 1, that a difference in a job for all of that year denies.
fn denied(replies: List<Reply>) -> List<Int> {
  found = compare(case_of([job("Acme", "Clerk", "2015-01", "2015-12")], replies)).jobs[0].findings
  List
    .filled_by(12, at => at + 1)
    .filter(month => found.any(finding => finding.denies(2015 * 12 + month - 1)))
}

test "a difference denies the months that the employer's version leaves out" {
  expect denied([reply("Acme", :no_record)]).size == 12
  expect denied([record("Acme", "Clerk", "2015-03", "2015-09")]) == [1, 2, 10, 11, 12]
  expect denied([
    record("Acme", "Clerk", "2015-01", "2015-04"),
    record("Acme", "Clerk", "2015-07", "2015-12"),
  ]) == [5, 6]
}

test "no month is denied by a title, a longer record, or what's harmless or excused" {
  expect denied([record("Acme", "Cleaner", "2014-01", "2016-12")]) == []
  expect denied([record("Acme", "Clerk", "2015-02", "2015-11")]) == []
  expect denied([
    record("Acme", "Clerk", "2015-03", "2015-09"),
    reply("Hays", :declined, client: "Acme"),
  ]) == []
}
