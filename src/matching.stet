// Finds the records that match a job. They give its start and its end, alone or in a chain of one
// after another, and one of them has its title.
part matching_lemmas

import ./cases { Case }
import ./entries { Received, Stated }
import ./indexing { positions }
import ./rules { Chain }

// Returns the positions of the records that match each job. That only matters to a job that was
// held at once with it, so the rest get none.
pub fn match_all(jobs: [Stated], replies: [Received], harmless_months: Size) -> List<List<Size>> {
  claim result.size == jobs.size and is_of(result, jobs, replies, harmless_months)

  jobs.map(stated => {
    if not jobs.any(other => stated.is_held_with(other)) { return [] }
    records_matching(stated, replies, harmless_months)
  })
}

fn records_matching(stated: Stated, replies: [Received], harmless_months: Size) -> List<Size> {
  claim every at: Size {
    result.has(at) == matches(at, stated, replies, harmless_months)
  }

  inside = positions(replies.size).filter(at => may_be_part(replies[at], stated, harmless_months))
  parts = Parts { replies, positions: inside, harmless_months }
  firsts = inside.filter(at => replies[at].period.starts_with(stated.period, harmless_months))
  lasts = inside.filter(at => replies[at].period.ends_with(stated.period, harmless_months))
  (from_start, to_end) = (parts.reach(firsts, :later), parts.reach(lasts, :earlier))
  titled = from_start.filter(at => to_end.has(at) and replies[at].has_title_of(stated))
  (before, after) = (parts.reach(titled, :earlier), parts.reach(titled, :later))
  prove every at: Size {
    inside.has(at) == (at < replies.size and may_be_part(replies[at], stated, harmless_months))
  }

  prove every at: Size { from_start.has(at) == parts.is_from_start(at, stated) }
  prove every at: Size { to_end.has(at) == parts.is_to_end(at, stated) }
  prove every at: Size { titled.has(at) == parts.is_titled(at, stated) }
  proof all_are_by_titled(parts, titled, before, :earlier, stated)
  proof all_are_by_titled(parts, titled, after, :later, stated)
  prove every at: Size {
    matches(at, stated, replies, harmless_months)
      == ((before.has(at) and from_start.has(at)) or (after.has(at) and to_end.has(at)))
  } by {
    a_match_goes_by_a_titled_record(at, stated, parts)
  }

  before.filter(at => from_start.has(at)) + after.filter(at => to_end.has(at))
}

fn may_be_part(one: Received, stated: Stated, harmless_months: Size) -> Bool {
  one.period.may_lie_in(stated.period, harmless_months)
    and one.is_record()
    and one.has_both_dates()
    and one.is_about(stated)
}

// The records that a chain may be made of.
data Parts { replies: [Received], positions: [Size], harmless_months: Size }

type Way = earlier | later

// These records, and each that a chain leads to from one of them.
fn Parts.reach(self, from: [Size], way: Way) -> List<Size> {
  proved require @positions.all(at => at < @replies.size) and from.all(at => @positions.has(at))
  claim every at in result { @positions.has(at) }
  claim every at: Size { result.has(at) == from.any(one => @reaches(one, at, way)) }

  var found = copy from, rest = @positions.filter(at => not from.has(at)), done = 0
  prove every one in from { @reaches(one, one, way) } by { a_chain_leads(self, [one], one, one) }
  while done < found.size {
    invariant 0 <= done <= found.size and from.all(at => found.has(at))
    invariant found.all(at => @positions.has(at)) and rest.all(at => @positions.has(at))
    invariant @positions.all(at => found.has(at) or rest.has(at))
    invariant found.all(at => from.any(one => @reaches(one, at, way)))
    invariant found[..done].all(one => rest.all(next => not @is_step(one, next, way)))

    one = found[done]
    prove every first in from {
      every next in rest {
        if @reaches(first, one, way) and @is_step(one, next, way) { @reaches(first, next, way) }
      }
    } by {
      a_step_extends_a_chain(self, first, one, next, way)
    }

    found.append(rest.filter(next => @is_step(one, next, way)))
    rest.retain(next => not @is_step(one, next, way))
    done += 1
  }

  prove every one in from {
    every at: Size {
      if @reaches(one, at, way) { found.has(at) }
    }
  } by {
    no_chain_leaves(self, found, one, at, way)
  }

  found
}

fn Parts.is_step(self, from: Size, to: Size, way: Way) -> Bool {
  (before, after) = if way == :later { (from, to) } else { (to, from) }
  @replies[after].period.continues(@replies[before].period, @harmless_months)
}
