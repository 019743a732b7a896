// Gives one person a new name, in both the records and the rules.
import ./failures { Mistake }
import ./names { name_after }
import ./records { Record, Records }
import ./rules { Rules }

pub type Renamed {
  pub readonly records: Records,
  pub readonly rules: Rules,
  pub readonly changed_records: Size,
  pub readonly changed_rules: Size,
}

spec fn in_records(name: Text, records: Records) -> Bool {
  any record in records.all { record.parent == name or record.child == name }
}

spec fn is_named(name: Text, records: Records, in_rules: [Text]) -> Bool {
  in_records(name, records) or in_rules.has(name)
}

// Both names have to come from `names.parse_name`.
pub fn rename(records: Records, rules: Rules, old_name: Text, new_name: Text) -> Renamed {
  claim if rules.names() returns in_rules {
    fails == (not is_named(old_name, records, in_rules) or is_named(new_name, records, in_rules))
  }

  // Nobody is joined: two people who had different names still do.
  claim if succeeds {
    every a: Text, b: Text {
      if is_named(a, records, rules.names()) and is_named(b, records, rules.names()) and a != b {
        name_after(a, old_name, new_name) != name_after(b, old_name, new_name)
      }
    }
  }

  // Nobody is split: the old name is left nowhere.
  claim if succeeds { not is_named(old_name, result.records, result.rules.names()) }

  // The records are just those from before, and the rules name the same people in the same order.
  claim if succeeds {
    every record: Record {
      result.records.all.has(record) == any was in records.all {
        record.parent == name_after(was.parent, old_name, new_name)
          and record.child == name_after(was.child, old_name, new_name)
      }
    }
  }

  claim if succeeds {
    result.rules.names() == rules.names().map(name => name_after(name, old_name, new_name))
  }

  claim if succeeds {
    (result.changed_records == 0) == (not in_records(old_name, records))
      and (result.changed_rules == 0) == (not rules.names().has(old_name))
  }

  changed_records = records.count_naming(old_name)
  changed_rules = rules.count_naming(old_name)
  if changed_records == 0 and changed_rules == 0 {
    fail Mistake { message: "nobody is named {old_name}" }
  }

  if records.count_naming(new_name) > 0 or rules.count_naming(new_name) > 0 {
    fail Mistake { message: "somebody is already named {new_name}" }
  }

  Renamed {
    records: records.renamed(old_name, new_name),
    rules: rules.renamed(old_name, new_name),
    changed_records,
    changed_rules,
  }
}

pub fn Renamed.summary(self) -> Text {
  in_records = @changed_records.with_noun("record", "records")
  "changed {in_records} and {@changed_rules.with_noun("rule", "rules")}"
}
