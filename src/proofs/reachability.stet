// Lemmas about chains of links.
part of reachability

pub proof fn extends<T: Exact>(links: [(T, T)], from: T, via: T, to: T) {
  claim if leads(links, from, via) and links.has((via, to)) { leads(links, from, to) }

  prove every length: Length {
    if leads_within(links, from, via, length.links) and links.has((via, to)) {
      leads(links, from, to)
    }
  } by {
    prove leads_within(links, from, to, Length { links: max(length.links, 0) + 1 }.links)
  }
}

// Whatever is true at the start of a chain, and is passed on by every link, is true at its end.
pub proof fn passes_along<T: Exact>(links: [(T, T)], holds: fn(T) -> Bool, from: T, to: T) {
  require holds(from),
    every link in links {
      if holds(link.0) { holds(link.1) }
    }

  claim if leads(links, from, to) { holds(to) }

  prove every length: Length {
    if leads_within(links, from, to, length.links) { holds(to) }
  } by {
    passes_within(links, holds, from, to, length.links)
  }
}

proof fn passes_within<T: Exact>(links: [(T, T)], holds: fn(T) -> Bool, from: T, to: T, most: Int) {
  require holds(from),
    every link in links {
      if holds(link.0) { holds(link.1) }
    }

  claim if leads_within(links, from, to, most) { holds(to) }
  decreases max(most, 0)

  if most > 0 {
    prove every link in links {
      if leads_within(links, from, link.0, most - 1) { holds(link.0) }
    } by {
      passes_within(links, holds, from, link.0, most - 1)
    }
  }
}

pub proof fn joins_up<T: Exact>(links: [(T, T)], from: T, via: T, to: T) {
  claim if leads(links, from, via) and leads(links, via, to) { leads(links, from, to) }

  if leads(links, from, via) {
    prove every link in links {
      if leads(links, from, link.0) { leads(links, from, link.1) }
    } by {
      extends(links, from, link.0, link.1)
    }

    passes_along(links, x => leads(links, from, x), via, to)
  }
}

// A chain is still a chain among other links, or under other names.
pub proof fn carries_over<T: Exact, U: Exact>(
  links: [(T, T)],
  others: [(U, U)],
  rename: fn(T) -> U,
  from: T,
  to: T,
) {
  require every link in links { others.has((rename(link.0), rename(link.1))) }
  claim if leads(links, from, to) { leads(others, rename(from), rename(to)) }

  prove every link in links {
    if leads(others, rename(from), rename(link.0)) { leads(others, rename(from), rename(link.1)) }
  } by {
    extends(others, rename(from), rename(link.0), rename(link.1))
  }

  passes_along(links, x => leads(others, rename(from), rename(x)), from, to)
}

proof fn reverses(backward: [Link], links: [Link], from: Int, to: Int) {
  require every link in backward { links.has((link.1, link.0)) }
  claim if leads(backward, from, to) { leads(links, to, from) }

  prove every link in backward {
    if leads(links, link.0, from) { leads(links, link.1, from) }
  } by {
    extends(links, link.1, link.1, link.0)
    joins_up(links, link.1, link.0, from)
  }

  passes_along(backward, x => leads(links, x, from), from, to)
}

spec fn is_no_higher(leader_of: [Size], rank_of: [u32], from: Int, to: Int) -> Bool {
  0 <= from < leader_of.size
    and 0 <= to < leader_of.size
    and leader_of[from] < rank_of.size
    and leader_of[to] < rank_of.size
    and (leader_of[from] == leader_of[to] or rank_of[leader_of[from]] > rank_of[leader_of[to]])
}

spec fn is_ranking(links: [Link], leader_of: [Size], rank_of: [u32]) -> Bool {
  leader_of.all(leader => leader < rank_of.size)
    and every link in links { is_no_higher(leader_of, rank_of, link.0, link.1) }
}

proof fn never_rises(links: [Link], leader_of: [Size], rank_of: [u32], from: Int, to: Int) {
  require is_ranking(links, leader_of, rank_of), 0 <= from < leader_of.size
  claim if leads(links, from, to) { is_no_higher(leader_of, rank_of, from, to) }

  passes_along(links, x => is_no_higher(leader_of, rank_of, from, x), from, to)
}
