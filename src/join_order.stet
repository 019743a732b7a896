// Chooses the order in which a join takes a rule's atoms. It only looks at the rule, and never at
// how many facts there are, since the order decides which indexes the store has to keep.
import ./rules
import ./syntax { Atom, Rule, Term }

// An atom, either plain or denied. Its place is in the rule's body, or else among its denials.
pub data Literal { atom: Atom, is_denied: Bool, place: Size }

pub spec fn Literal.is_in(self, rule: Rule) -> Bool {
  if @is_denied { rule.denials.get(@place)?.atom == @atom } else { rule.body.get(@place) == @atom }
}

// Whether these are just the rule's atoms, each of them once.
pub spec fn are_all_of(rule: Rule, literals: [Literal]) -> Bool {
  literals.size == rule.body.size + rule.denials.size
    and (every literal in literals { literal.is_in(rule) })
    and (every place, atom in rule.body { literals.has(Literal { atom, is_denied: false, place }) })
    and every place, denial in rule.denials {
      literals.has(Literal { atom: denial.atom, is_denied: true, place })
    }
}

// Begins at this place in the body, and then always takes the atom that's likely to cost the least.
pub fn beginning_at(rule: Rule, first: Size) -> List<Literal> {
  proved require first < rule.body.size
  claim are_all_of(rule, result)

  all = literals_of(rule)
  var left = copy all, order = List<Literal>(), found = Set<Term>(), next = first
  loop {
    invariant order.size + left.size == all.size
    invariant every literal in all { order.has(literal) or left.has(literal) }
    invariant (every literal in order { all.has(literal) })
      and every literal in left { all.has(literal) }

    literal = left.remove(next)
    found.extend(literal.atom.variables())
    order.push(literal)
    next = left.find_min_by(other => likely_cost(other, found)) else return order
  }
}

// The plain atoms come first, so they win a tie.
fn literals_of(rule: Rule) -> List<Literal> {
  claim are_all_of(rule, result)

  plain = List.filled_by(rule.body.size, place => {
    Literal { atom: rule.body[place], is_denied: false, place }
  })

  denied = List.filled_by(rule.denials.size, place => {
    Literal { atom: rule.denials[place].atom, is_denied: true, place }
  })

  plain + denied
}

// Among atoms of one kind, the one with the most people known is likely to match the fewest facts.
fn likely_cost(literal: Literal, found: Set<Term>) -> (Int, Int) {
  (Int(likely_matches(literal, found)), -literal.atom.terms.count(term => is_known(term, found)))
}

// How many rows an atom is likely to make of each one, from the fewest to the most. A denial can't
// be judged until all its variables are known, which they are once the body has been joined.
type Fanout = at_most_one | a_family | any_group | the_same_for_every_row | not_ready

fn likely_matches(literal: Literal, found: Set<Term>) -> Fanout {
  terms = literal.atom.terms
  if literal.is_denied {
    is_ready = terms.all(term => term is :anyone or is_known(term, found))
    return if is_ready { :at_most_one } else { :not_ready }
  }

  if not terms.any(term => found.has(term)) { return :the_same_for_every_row }
  if terms.all(term => is_known(term, found)) { return :at_most_one }
  if literal.atom.relation == rules.parent { :a_family } else { :any_group }
}

fn is_known(term: Term, found: Set<Term>) -> Bool { term is :name(_) or found.has(term) }
