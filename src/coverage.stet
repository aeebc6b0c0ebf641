// Proves that records which reach both ends of a job, with no break between them, confirm all of
// it.
import ./cases { Case }
import ./dates { Months }
import ./entries { Received, Stated }
import ./grading
import ./references { JobReport }
import ./rules

pub proof fn months_are_confirmed(
  job: JobReport,
  stated: Stated,
  replies: [Received],
  case: Case,
  paired: [List<Size>],
) {
  require stated.period == job.stated.period(case.stated_on), replies.size == job.replies.size
  require every at, one in replies {
    one.reply == job.replies[at].reply and one.period == one.reply.period(case.stated_on)
  }

  require rules.verified_dates_are_close(job, case, paired)
  require if job.grade == :verified {
    grading.has_no_break(stated, grading.dated_records(replies), case.tolerances)
  }

  claim rules.verified_months_are_confirmed(job, case)

  if job.grade != :verified { return }
  months = stated.period.certain()
  harmless = case.tolerances.harmless_months
  dated = grading.dated_records(replies)
  prove every one in dated { one.given_months().count() > 0 }
  prove replies.any(
    one => rules.gives(one.reply, :start) and one.given_months().first <= months.first + harmless
  )
  prove replies.any(
    one => rules.gives(one.reply, :end) and one.given_months().last >= months.last - harmless
  )
  prove every first in months.first..=months.last - harmless {
    job.replies.any(one => rules.confirms_some(one.reply, first, first + harmless, case))
  } by {
    run = Months { first, last: first + harmless }
    some_record_meets(run, stated, dated, case)
    prove replies.any(one => rules.confirms_some(one.reply, first, first + harmless, case))
  }
}

proof fn some_record_meets(run: Months, stated: Stated, dated: [Received], case: Case) {
  require grading.has_no_break(stated, dated, case.tolerances)
  require stated.period.certain().first <= run.first, run.last <= stated.period.certain().last
  require run.count() > case.tolerances.harmless_months
  require dated.all(one => one.given_months().count() > 0)
  require dated.any(one => one.given_months().first <= run.last)
  require dated.any(one => run.first <= one.given_months().last)
  claim dated.any(
    one => one.given_months().first <= run.last and run.first <= one.given_months().last
  )

  prove not grading.is_break(run, stated, dated.map(record => record.given_months()))
}
