// Lemmas that carry what's known of numbered people over to their names.
part of loops

// A record has an id if its child leads back to its parent. Two have the same one if their parents
// lead to each other.
spec fn are_loop_ids(records: Records, ids: [Size?]) -> Bool {
  links = links_of(records)
  ids.size == links.size
    and (every at, link in links { (ids[at] is not none) == leads(links, link.1, link.0) })
    and every i in 0..ids.size {
      every j in 0..ids.size {
        if ids[i] is not none and ids[j] is not none {
          (ids[i] == ids[j])
            == (leads(links, links[i].0, links[j].0) and leads(links, links[j].0, links[i].0))
        }
      }
    }
}

spec fn number_of(everyone: People, name: Text) -> Int { everyone.find(name) else 0 }
spec fn name_of(everyone: People, number: Int) -> Text { everyone.names.get(number) else "" }

spec fn stands_for(everyone: People, number: Int, name: Text) -> Bool {
  number_of(everyone, name) == number and name_of(everyone, number) == name
}

proof fn numbers_stand_for_names(records: Records, everyone: People, links: [(Int, Int)]) {
  require links.size == records.all.size
  require every at, link in links {
    stands_for(everyone, link.0, records.all[at].parent)
      and stands_for(everyone, link.1, records.all[at].child)
  }

  claim every i, link in links {
    leads(links, link.1, link.0)
      == leads(links_of(records), records.all[i].child, records.all[i].parent)
  } by {
    reachability.carries_over(links, links_of(records), n => name_of(everyone, n), link.1, link.0)
    reachability.carries_over(
      links_of(records),
      links,
      name => number_of(everyone, name),
      records.all[i].child,
      records.all[i].parent,
    )
  }

  claim every i in 0..links.size {
    every j in 0..links.size {
      leads(links, links[i].0, links[j].0)
        == leads(links_of(records), records.all[i].parent, records.all[j].parent)
    }
  } by {
    reachability.carries_over(
      links,
      links_of(records),
      n => name_of(everyone, n),
      links[i].0,
      links[j].0,
    )
    reachability.carries_over(
      links_of(records),
      links,
      name => number_of(everyone, name),
      records.all[i].parent,
      records.all[j].parent,
    )
  }
}

proof fn are_parents_in_one_loop(records: Records, ids: [Size?], a: Text, b: Text) {
  require are_loop_ids(records, ids)
  claim (is_ancestor(records, a, b) and is_ancestor(records, b, a)) == any i in 0..ids.size {
    any j in 0..ids.size {
      ids[i] is not none
        and ids[i] == ids[j]
        and records.all[i].parent == a
        and records.all[j].parent == b
    }
  }

  links = links_of(records)
  prove every link in links { leads(links, link.0, link.1) } by {
    reachability.extends(links, link.0, link.0, link.1)
  }

  prove every link in links {
    (if leads(links, link.1, b) { leads(links, link.0, b) })
      and (if leads(links, link.1, a) { leads(links, link.0, a) })
      and (if leads(links, link.1, b) and leads(links, b, a) { leads(links, link.1, a) })
      and (if leads(links, link.1, a) and leads(links, a, b) { leads(links, link.1, b) })
  } by {
    reachability.joins_up(links, link.0, link.1, b)
  }
}
