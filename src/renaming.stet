// Gives one person a new name, in both the records and the rules.
import ./failures { Mistake }
import ./records { Records }
import ./rules { Rules }

pub type Renamed {
  pub readonly records: Records,
  pub readonly rules: Rules,
  pub readonly changed_records: Size,
  pub readonly changed_rules: Size,
}

// Both names have to come from `records.parse_name`.
pub fn rename(records: Records, rules: Rules, old_name: Text, new_name: Text) -> Renamed {
  changed_records = records.count_naming(old_name)
  changed_rules = rules.count_naming(old_name)
  if changed_records == 0 and changed_rules == 0 {
    fail Mistake { message: "nobody is named {old_name}" }
  }

  if records.count_naming(new_name) > 0 or rules.count_naming(new_name) > 0 {
    fail Mistake { message: "somebody is already named {new_name}" }
  }

  Renamed {
    records: records.renamed(old_name, new_name),
    rules: rules.renamed(old_name, new_name),
    changed_records,
    changed_rules,
  }
}

pub fn Renamed.summary(self) -> Text {
  in_records = @changed_records.with_noun("record", "records")
  "changed {in_records} and {@changed_rules.with_noun("rule", "rules")}"
}
