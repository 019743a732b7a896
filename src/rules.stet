// A set of rules that is known to make sense.
//
// A rule can only relate people who are named in the records or the rules, since every variable
// has to be found by an atom. So there are finitely many facts to derive, and evaluation ends even
// if the records have loops.
import ./failures { Mistake }
import ./names { name_after }
import ./self_denial
import ./syntax { Atom, Rule }

// The relation that holds the records.
pub const parent = "parent"

pub type Rules {
  pub readonly text: Text,
  pub readonly all: List<Rule>,
  pub readonly widths: Map<Text, Size>,  // How many people each relation relates.
}
  claim every rule in @all { @widths.has(rule.head.relation) }

pub fn Rules.parse(text: Str) -> Rules {
  claim if succeeds {
    every rule in result.all { not self_denial.denies_itself(result.all, rule) }
  }

  all = syntax.parse_rules(text)
  var widths = Map<Text, Size>()
  widths[parent] = 2
  for rule in all {
    _ = widths.get_or_insert(rule.head.relation, rule.head.terms.size)
  }

  rules = Rules { text, all, widths }
  for rule in rules.all {
    rules.check_rule(rule) catch e { fail Mistake { message: "line {rule.line}: {e.message}" } }
  }

  self_denial.refuse(rules.widths.keys(), rules.all)
  rules
}

// Everyone whom the rules name.
pub fn Rules.names(self) -> List<Text> { @all.flat_map(rule => rule.names()) }

pub fn Rules.count_naming(self, name: Text) -> Size {
  claim (result > 0) == @names().has(name)

  @all.count(rule => rule.names().has(name))
}

// The new name has to come from `names.parse_name`.
pub fn Rules.renamed(self, old_name: Str, new_name: Str) -> Rules {
  claim result.names() == @names().map(name => name_after(name, old_name, new_name))
  claim if old_name != new_name { not result.names().has(old_name) }

  renamed = Rules.parse(syntax.replace_name(@text, old_name, new_name)) catch _ {
    panic("whether rules make sense doesn't depend on whom they name")
  }

  // The text is edited without the parser, which has the last word on where its names are.
  if renamed.names() != @names().map(name => name_after(name, old_name, new_name)) {
    panic("a rename changes the old name everywhere, and no other")
  }

  renamed
}

pub spec fn Rules.derives(self, relation: Text) -> Bool {
  any rule in @all { rule.head.relation == relation and rule.body.size > 0 }
}

pub spec fn Rules.gives(self, relation: Text) -> Bool {
  relation == parent or any rule in @all { rule.head.relation == relation and rule.body.size == 0 }
}

pub fn Rules.is_derived(self, relation: Str) -> Bool {
  claim result == @derives(relation)

  @all.any(rule => rule.head.relation == relation and not rule.body.is_empty())
}

// Whether the relation may have facts before the first round.
pub fn Rules.has_given_facts(self, relation: Str) -> Bool {
  claim result == @gives(relation)

  relation == parent or @all.any(rule => rule.head.relation == relation and rule.body.is_empty())
}

pub fn Rules.check_atom(self, atom: Atom) {
  width = @widths.get(atom.relation)
    else fail Mistake { message: "no rule defines {atom.relation}" }
  if width != atom.terms.size {
    people = width.with_noun("person", "people")
    fail Mistake { message: "{atom.relation} takes {people}, but has {atom.terms.size} here" }
  }
}

fn Rules.check_rule(self, rule: Rule) {
  // Otherwise a rule could make a loop that the records don't show.
  if rule.head.relation == parent {
    fail Mistake { message: "parent comes from the records, so a rule can't define it" }
  }

  for denial in rule.denials { @check_denial(rule, denial.atom) }
  if rule.body.is_empty() and not rule.denials.is_empty() {
    fail Mistake { message: "a rule needs a condition without `not` or !=" }
  }

  if rule.body.is_empty() and not rule.differences.is_empty() {
    fail Mistake { message: "a rule needs a condition other than !=" }
  }

  @check_atom(rule.head)
  for atom in rule.body { @check_atom(atom) }
  for term in rule.head.terms + rule.compared_terms() {
    match term {
      :name(_) => {}
      :anyone => fail Mistake { message: "_ can't be in a conclusion or beside !=" }
      :variable(variable) => if not rule.body.any(atom => atom.terms.has(term)) {
        fail Mistake { message: "no condition says who {variable} is" }
      }
    }
  }
}

// A `not` only rules people out, so the rule's body has to find them.
fn Rules.check_denial(self, rule: Rule, denied: Atom) {
  @check_atom(denied)
  for term in denied.terms {
    if term is :variable(variable) and not rule.body.any(atom => atom.terms.has(term)) {
      fail Mistake {
        message: "no condition without `not` or != says who {variable} is; write _ to mean anyone",
      }
    }
  }
}
