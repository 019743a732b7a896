// Picks the index that a step looks its atom up in, which is an order of the atom's columns.
import ./rules { Rules }
import ./syntax { Atom, Rule, Term }

// The index begins with the people who are known, so that their facts are side by side.
pub fn lookup_columns(atom: Atom, known: [Term]) -> List<Size> {
  column_order(atom, key_columns(atom, known), [])
}

// The same, for a join that begins at this atom of the rule's body. Only names are known by then.
pub fn first_columns(rules: Rules, rule: Rule, at: Size) -> List<Size> {
  column_order(rule.body[at], key_columns(rule.body[at], []), asked_by(rules, rule, at))
}

// The columns that an atom can be looked up by.
pub fn key_columns(atom: Atom, known: [Term]) -> List<Size> {
  List.filled_by(atom.terms.size, c => Size(c)).filter(c => is_known(atom.terms[c], known))
}

pub fn is_known(term: Term, known: [Term]) -> Bool {
  match term {
    :name(_) => true
    :variable(_) => known.has(term)
    :anyone => false
  }
}

// The key comes first, and then the preferred columns.
fn column_order(atom: Atom, key: [Size], preferred: [Size]) -> List<Size> {
  List
    .filled_by(atom.terms.size, c => Size(c))
    .sorted_by(c => (not key.has(c), not preferred.has(c)))
}

// If another of the rule's joins only asks whether this atom has a fact, these are the columns that
// it asks by. Its index has to be kept anyway, and has the facts that are alike side by side.
fn asked_by(rules: Rules, rule: Rule, at: Size) -> List<Size> {
  lone = rule.lone_variables()
  used = rule.body[at].terms.filter(term => term is :variable(variable) and not lone.has(variable))
  for other, atom in rule.body {
    if other != at and used.all(term => atom.terms.has(term)) and rules.is_derived(atom.relation) {
      return key_columns(rule.body[at], used)
    }
  }

  []
}
