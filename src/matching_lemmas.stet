// Proves that the search in matching.stet finds just the records that rules.stet says match.
part of matching

pub spec fn is_of(
  matched: [List<Size>],
  jobs: [Stated],
  replies: [Received],
  harmless_months: Size,
) -> Bool {
  opaque
  matched.size == jobs.size and every job, stated in jobs {
    if jobs.any(other => stated.is_held_with(other)) {
      every at: Size {
        matched[job].has(at) == matches(at, stated, replies, harmless_months)
      }
    }
  }
}

pub spec fn matches(at: Size, stated: Stated, replies: [Received], harmless_months: Size) -> Bool {
  opaque
  any chain: Chain {
    chain.replies.has(at) and match_together(chain.replies, stated, replies, harmless_months)
  }
}

spec fn match_together(
  chain: [Size],
  stated: Stated,
  replies: [Received],
  harmless_months: Size,
) -> Bool {
  not chain.is_empty()
    and (every at in chain {
      at < replies.size and may_be_part(replies[at], stated, harmless_months)
    })
    and chain.any(at => replies[at].has_title_of(stated))
    and replies[chain[0]].period.starts_with(stated.period, harmless_months)
    and replies[chain[chain.size - 1]].period.ends_with(stated.period, harmless_months)
    and every i in 1..chain.size {
      replies[chain[i]].period.continues(replies[chain[i - 1]].period, harmless_months)
    }
}

spec fn Parts.is_chain(self, chain: [Size], first: Size, last: Size) -> Bool {
  not chain.is_empty()
    and (chain[0], chain[chain.size - 1]) == (first, last)
    and (every at in chain { at < @replies.size and @positions.has(at) })
    and every i in 1..chain.size { @is_step(chain[i - 1], chain[i], :later) }
}

spec fn Parts.leads(self, first: Size, last: Size) -> Bool {
  opaque
  any chain: Chain { @is_chain(chain.replies, first, last) }
}

spec fn Parts.reaches(self, from: Size, to: Size, way: Way) -> Bool {
  if way == :later { @leads(from, to) } else { @leads(to, from) }
}

proof fn a_chain_leads(parts: Parts, replies: [Size], first: Size, last: Size) {
  claim if parts.is_chain(replies, first, last) { parts.leads(first, last) }
}

proof fn a_step_extends_a_chain(parts: Parts, from: Size, middle: Size, to: Size, way: Way) {
  require middle < parts.replies.size, to < parts.replies.size, parts.positions.has(to)
  claim if parts.reaches(from, middle, way) and parts.is_step(middle, to, way) {
    parts.reaches(from, to, way)
  }

  if not parts.is_step(middle, to, way) { return }
  if way == :later {
    prove every chain: Chain {
      if parts.is_chain(chain.replies, from, middle) { parts.leads(from, to) }
    } by {
      a_chain_leads(parts, chain.replies + [to], from, to)
    }
  } else {
    prove every chain: Chain {
      if parts.is_chain(chain.replies, middle, from) { parts.leads(to, from) }
    } by {
      a_chain_leads(parts, [to] + chain.replies, to, from)
    }
  }
}

spec fn Parts.is_closed(self, found: [Size], way: Way) -> Bool {
  every one in found {
    every next in @positions {
      if one < @replies.size and next < @replies.size and @is_step(one, next, way) {
        found.has(next)
      }
    }
  }
}

proof fn no_chain_leaves(parts: Parts, found: [Size], from: Size, to: Size, way: Way) {
  require parts.is_closed(found, way), found.has(from)
  claim if parts.reaches(from, to, way) { found.has(to) }

  (first, last) = if way == :later { (from, to) } else { (to, from) }
  prove every chain: Chain {
    if parts.is_chain(chain.replies, first, last) { found.has(to) }
  } by {
    each_step_stays(parts, found, chain.replies, chain.replies.size - 1, way)
  }
}

proof fn each_step_stays(parts: Parts, found: [Size], chain: [Size], steps: Int, way: Way) {
  require 0 <= steps < chain.size,
    parts.is_chain(chain, chain[0], chain[chain.size - 1]),
    parts.is_closed(found, way)
  decreases steps
  claim if way == :later and found.has(chain[0]) { found.has(chain[steps]) }
  claim if way == :earlier and found.has(chain[chain.size - 1]) {
    found.has(chain[chain.size - 1 - steps])
  }

  if steps > 0 { each_step_stays(parts, found, chain, steps - 1, way) }
}

spec fn Parts.are_of(self, stated: Stated) -> Bool {
  every at: Size {
    @positions.has(at)
      == (at < @replies.size and may_be_part(@replies[at], stated, @harmless_months))
  }
}

spec fn Parts.is_from_start(self, at: Size, stated: Stated) -> Bool {
  opaque
  @positions.any(
    first => first < @replies.size
      and @replies[first].period.starts_with(stated.period, @harmless_months)
      and @leads(first, at)
  )
}

spec fn Parts.is_to_end(self, at: Size, stated: Stated) -> Bool {
  opaque
  @positions.any(
    last => last < @replies.size
      and @replies[last].period.ends_with(stated.period, @harmless_months)
      and @leads(at, last)
  )
}

// Whether a chain goes from the job's start to its end, by these two records in turn.
spec fn Parts.passes(self, one: Size, other: Size, stated: Stated) -> Bool {
  @is_from_start(one, stated) and @leads(one, other) and @is_to_end(other, stated)
}

spec fn Parts.is_titled(self, at: Size, stated: Stated) -> Bool {
  opaque
  at < @replies.size
    and @replies[at].has_title_of(stated)
    and @is_from_start(at, stated)
    and @is_to_end(at, stated)
}

spec fn Parts.is_by_titled(self, at: Size, way: Way, stated: Stated) -> Bool {
  opaque
  any titled: Size { @is_titled(titled, stated) and @reaches(titled, at, way) }
}

proof fn all_are_by_titled(parts: Parts, titled: [Size], found: [Size], way: Way, stated: Stated) {
  require every at: Size { titled.has(at) == parts.is_titled(at, stated) }
  require every at: Size {
    found.has(at) == titled.any(one => parts.reaches(one, at, way))
  }

  claim every at: Size { found.has(at) == parts.is_by_titled(at, way, stated) }
}

proof fn a_match_goes_by_a_titled_record(at: Size, stated: Stated, parts: Parts) {
  require parts.are_of(stated)
  claim matches(at, stated, parts.replies, parts.harmless_months)
    == ((parts.is_by_titled(at, :earlier, stated) and parts.is_from_start(at, stated))
      or (parts.is_by_titled(at, :later, stated) and parts.is_to_end(at, stated)))

  Parts { replies, harmless_months, .. } = parts
  prove every chain: Chain {
    every i, one in chain.replies {
      every j, other in chain.replies {
        if i <= j and match_together(chain.replies, stated, replies, harmless_months) {
          parts.passes(one, other, stated)
        }
      }
    }
  } by {
    a_chain_passes_its_records(parts, chain.replies, i, j, stated)
  }

  prove every titled in parts.positions {
    if replies[titled].has_title_of(stated)
        and (parts.passes(at, titled, stated) or parts.passes(titled, at, stated)) {
      matches(at, stated, replies, harmless_months)
    }
  } by {
    passing_is_matching(parts, at, titled, stated)

    // The titled record may come first instead.
    passing_is_matching(parts, titled, at, stated)
  }
}

proof fn a_chain_passes_its_records(parts: Parts, chain: [Size], i: Int, j: Int, stated: Stated) {
  require parts.are_of(stated), 0 <= i <= j < chain.size
  require match_together(chain, stated, parts.replies, parts.harmless_months)
  claim parts.passes(chain[i], chain[j], stated)

  a_chain_leads(parts, chain[..i + 1], chain[0], chain[i])
  a_chain_leads(parts, chain[i..j + 1], chain[i], chain[j])
  a_chain_leads(parts, chain[j..], chain[j], chain[chain.size - 1])
}

proof fn passing_is_matching(parts: Parts, one: Size, other: Size, stated: Stated) {
  require parts.are_of(stated)
  claim if parts.passes(one, other, stated) and any at in [one, other] {
    at < parts.replies.size and parts.replies[at].has_title_of(stated)
  } {
    matches(one, stated, parts.replies, parts.harmless_months)
      and matches(other, stated, parts.replies, parts.harmless_months)
  }

  prove every first: Size {
    every last: Size {
      if parts.leads(first, one) and parts.leads(one, other) and parts.leads(other, last) {
        parts.leads_by(first, one, other, last)
      }
    }
  } by {
    three_chains_join(parts, first, one, other, last)
  }
}

spec fn Parts.leads_by(self, first: Size, one: Size, other: Size, last: Size) -> Bool {
  any chain: Chain {
    @is_chain(chain.replies, first, last) and chain.replies.has(one) and chain.replies.has(other)
  }
}

proof fn three_chains_join(parts: Parts, first: Size, one: Size, other: Size, last: Size) {
  require parts.leads(first, one), parts.leads(one, other), parts.leads(other, last)
  claim parts.leads_by(first, one, other, last)

  prove every a: Chain {
    every b: Chain {
      every c: Chain {
        if parts.is_chain(a.replies, first, one)
            and parts.is_chain(b.replies, one, other)
            and parts.is_chain(c.replies, other, last) {
          parts.leads_by(first, one, other, last)
        }
      }
    }
  } by {
    chains_join(parts, a.replies, b.replies, first, one, other)
    joined = a.replies + b.replies[1..]
    chains_join(parts, joined, c.replies, first, other, last)
    a_chain_leads_by(parts, Chain { replies: joined + c.replies[1..] }, first, one, other, last)
  }
}

proof fn chains_join(parts: Parts, a: [Size], b: [Size], first: Size, middle: Size, last: Size) {
  require parts.is_chain(a, first, middle), parts.is_chain(b, middle, last)
  claim parts.is_chain(a + b[1..], first, last)
}

proof fn a_chain_leads_by(
  parts: Parts,
  chain: Chain,
  first: Size,
  one: Size,
  other: Size,
  last: Size,
) {
  require parts.is_chain(chain.replies, first, last),
    chain.replies.has(one),
    chain.replies.has(other)
  claim parts.leads_by(first, one, other, last)
}

pub proof fn matches_as_written(
  at: Size,
  stated: Stated,
  jobs: [Stated],
  replies: [Received],
  case: Case,
) {
  require entries.are_of(case, jobs, replies), stated.is_as_written(case)
  claim matches(at, stated, replies, case.tolerances.harmless_months)
    == rules.matches(at, stated.job, case)

  prove every i, one in replies {
    may_be_part(one, stated, case.tolerances.harmless_months)
        == rules.may_be_part(case.replies[i], stated.job, case)
      and (one.is_record() and one.has_title_of(stated))
        == rules.has_title(case.replies[i], stated.job, case)
  } by {
    entries.has_title_as_written(one, stated, case)
    entries.is_about_as_written(one, stated, case)
  }

  prove every chain: Chain {
    match_together(chain.replies, stated, replies, case.tolerances.harmless_months)
      == rules.match_together(chain.replies, stated.job, case)
  }
}
