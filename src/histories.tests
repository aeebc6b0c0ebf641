// The jobs and records that the tests of several rules start from.
import ./cases { Reply }
import ./samples { record }

// A clerk who was only a director for the last two months.
pub fn late_promotion(start: Str = "2012-01") -> List<Reply> {
  [record("Acme", "Clerk", start, "2022-10"), record("Acme", "Director", "2022-11", "2022-12")]
}
