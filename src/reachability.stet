// Works out which nodes of a directed graph can all reach each other. The nodes are numbers, which
// stand for people in loops.stet and for relations in self_denial.stet.
//
// The graph library proposes the groups, which it doesn't prove to be right. So they're checked, in
// linear time, by a test that is proved to pass only the right ones.
import graph { Graph }

part proofs/reachability

type Link = (Int, Int)

// Whether a chain of at most this many links leads from one to the other.
pub spec fn leads_within<T: Exact>(links: [(T, T)], from: T, to: T, most: Int) -> Bool {
  decreases max(most, 0)

  from == to
    or (most > 0
      and any link in links { link.1 == to and leads_within(links, from, link.0, most - 1) })
}

pub spec data Length { links: Int }

// Whether they are the same, or a chain of any length leads from one to the other.
pub spec fn leads<T: Exact>(links: [(T, T)], from: T, to: T) -> Bool {
  any length: Length { leads_within(links, from, to, length.links) }
}

// Returns each node's leader, which stands for its group: the nodes that it can reach, and that can
// reach it.
pub fn leaders(node_count: Size, links: [Link]) -> List<Size> {
  claim result.size == node_count
  claim every a in 0..node_count {
    every b in 0..node_count {
      (result[a] == result[b]) == (leads(links, a, b) and leads(links, b, a))
    }
  }

  groups = graph_of(node_count, links).strongly_connected_components()
  proposed = List.filled_by(node_count, node => Size(groups.root_of(node)))
  if not are_right(links, proposed, groups.labels) {
    panic("the graph library finds the right groups")
  }

  proposed
}

// Returns a chain with the fewest links, including both its ends. There has to be one.
pub fn shortest_chain(node_count: Size, links: [Link], from: Int, to: Int) -> List<Int> {
  if from == to { return [from] }
  graph_of(node_count, links).shortest_path(from, node => node == to)
    else panic("a chain leads from one to the other")
}

// No group is too small if every link between two goes down in rank, since then none leads back.
// None is too large if all its nodes can be reached from its leader, and can reach the leader.
fn are_right(links: [Link], leader_of: [Size], rank_of: [u32]) -> Bool {
  claim if result {
    every a in 0..leader_of.size {
      every b in 0..leader_of.size {
        (leader_of[a] == leader_of[b]) == (leads(links, a, b) and leads(links, b, a))
      }
    }
  }

  if not are_ranked(links, leader_of, rank_of) { return false }
  inner = links.filter(link => leader_of[link.0] == leader_of[link.1])
  backward = inner.map(link => (link.1, link.0))
  if not leaders_reach_all(inner, leader_of) or not leaders_reach_all(backward, leader_of) {
    return false
  }

  prove every a in 0..leader_of.size {
    leads(links, leader_of[a], a) and leads(links, a, leader_of[a])
  } by {
    carries_over(inner, links, n => n, leader_of[a], a)
    reverses(backward, links, leader_of[a], a)
  }

  prove every a in 0..leader_of.size {
    every b in 0..leader_of.size {
      (leader_of[a] == leader_of[b]) == (leads(links, a, b) and leads(links, b, a))
    }
  } by {
    // Nodes with one leader reach each other by way of that leader.
    joins_up(links, a, leader_of[a], b)
    joins_up(links, b, leader_of[b], a)

    // Nodes that reach each other can't differ in rank, so no link between them leaves a group.
    never_rises(links, leader_of, rank_of, a, b)
    never_rises(links, leader_of, rank_of, b, a)
  }

  true
}

fn are_ranked(links: [Link], leader_of: [Size], rank_of: [u32]) -> Bool {
  claim result == is_ranking(links, leader_of, rank_of)

  leader_of.all(leader => leader < rank_of.size) and links.all(((from, to)) => {
    0 <= from < leader_of.size
      and 0 <= to < leader_of.size
      and (leader_of[from] == leader_of[to] or rank_of[leader_of[from]] > rank_of[leader_of[to]])
  })
}

fn leaders_reach_all(links: [Link], leader_of: [Size]) -> Bool {
  proved require every link in links {
    0 <= link.0 < leader_of.size
      and 0 <= link.1 < leader_of.size
      and leader_of[link.0] == leader_of[link.1]
  }

  claim if result {
    every node in 0..leader_of.size { leads(links, leader_of[node], node) }
  }

  starts = List.filled_by(leader_of.size, node => node).filter(node => leader_of[node] == node)
  tree = graph_of(leader_of.size, links)
  var is_reached = List.filled(leader_of.size, false)
  order = tree.reachable(starts)
  for at, node in order {
    invariant every earlier in 0..at { is_reached[Int(order[earlier])] }
    invariant every n in 0..leader_of.size {
      if is_reached[n] { leads(links, leader_of[n], n) }
    }

    prove every earlier in 0..at {
      if links.has((Int(order[earlier]), Int(node))) {
        leads(links, leader_of[Int(node)], Int(node))
      }
    } by {
      extends(links, leader_of[Int(node)], Int(order[earlier]), Int(node))
    }

    is_reached[Int(node)] = true
  }

  is_reached.all(is_set => is_set)
}

fn graph_of(node_count: Size, links: [Link]) -> Graph {
  Graph.from_edges(node_count, links) else panic("over a billion links")
}
