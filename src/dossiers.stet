// What's known about one job, gathered once for each of its parts to be compared.
import ./cases { Tolerances }
import ./entries { Received, Stated }
import ./sharing { Shared }
import ./silence { Pending }

pub type Dossier {
  pub readonly stated: Stated,
  pub readonly replies: List<Received>,
  pub readonly records: List<Received>,
  // Whoever has yet to answer about the job.
  pub readonly waiting: List<Pending>,
  pub readonly shared: Shared,
  pub readonly tolerances: Tolerances,
}
  claim @records == @replies.filter(one => one.is_record())
  claim silence.has_open_months(@waiting, @stated, @replies, @tolerances.harmless_months)
  claim if silence.all_answered(@stated, @replies) { @waiting.is_empty() and @records == @replies }

pub fn Dossier.new(
  stated: Stated,
  take replies: List<Received>,
  take shared: Shared,
  tolerances: Tolerances,
) -> Dossier {
  records = replies.filter(one => one.is_record())
  waiting = silence.pending(stated, replies, tolerances.harmless_months, shared.has_overlap)
  Dossier { stated, replies, records, waiting, shared, tolerances }
}

// Whether any of the job's records gives both dates.
pub fn Dossier.has_both_dates(self) -> Bool { @records.any(record => record.has_both_dates()) }
