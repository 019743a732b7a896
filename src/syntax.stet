// Parses the rule language. rules.stet checks that what was parsed makes sense.
//
//   rule      = atom [ "if" condition { "and" condition } ] "."
//   condition = atom | "not" atom | term "!=" term
//   atom      = word "(" term { "," term } ")"
//   term      = word | "_" | a name in double quotes
import scan { Scanner }
import ./failures { Mistake }
import ./names

pub type Term = variable(Text) | name(Text) | anyone

pub data Atom { relation: Text, terms: List<Term> }

pub fn Atom.variables(self) -> List<Term> { @terms.filter(term => term is :variable(_)) }

// A condition that begins with `not`, and the line of that word.
pub data Denial { line: Int, atom: Atom }

// The head holds wherever every atom of the body does, no fact matches any of the denials, and each
// pair of `differences` is two different people. A rule that has no body states a fact.
pub data Rule {
  line: Int,
  head: Atom,
  body: List<Atom> = [],
  denials: List<Denial> = [],
  differences: List<(Term, Term)> = [],
}

// The atoms of the body, and then the denied ones.
pub fn Rule.atoms(self) -> List<Atom> {
  claim result.size == @body.size + @denials.size
  claim every at, atom in @body { result[at] == atom }
  claim every at, denial in @denials { result[@body.size + at] == denial.atom }

  @body + @denials.map(denial => denial.atom)
}

pub fn Rule.compared_terms(self) -> List<Term> {
  @differences.flat_map(((left, right)) => [left, right])
}

pub fn Rule.condition_terms(self) -> List<Term> {
  @atoms().flat_map(atom => atom.terms) + @compared_terms()
}

// The variables that appear just once, counting the conclusion, and so mean the same as `_`.
pub fn Rule.lone_variables(self) -> List<Text> {
  var counts = Map<Text, Int>()
  for term in @head.terms + @condition_terms() {
    if term is :variable(variable) { counts.increment(variable) }
  }

  counts.filter_map((variable, count) => if count == 1 { variable } else { none })
}

pub fn Rule.names(self) -> List<Text> { names_in(@head.terms + @condition_terms()) }

pub fn names_in(terms: [Term]) -> List<Text> {
  terms.filter_map(term => if term is :name(name) { name } else { none })
}

const word_bytes = ascii_set_where(c => c is 'a'..='z' | 'A'..='Z' | '0'..='9' | '_')

pub fn parse_rules(text: Str) -> List<Rule> {
  // The scanner only ends a line, and so a comment, at an LF.
  plain = text.trim_prefix("\u{feff}").replace("\r\n", "\n").replace("\r", "\n")
  var scanner = scan.new(plain, scan.Comments { line: "#" })
  var rules = List<Rule>()
  lines = scan.LineIndex.new(scanner.text)
  while scanner.skip_to_token() is not none {
    rules.push(read_rule(edit scanner, lines) catch e { fail mistake(e) })
  }

  rules
}

// A query is one atom.
pub fn parse_query(text: Str) -> Atom {
  var scanner = scan.new(text)
  read_query(edit scanner) catch e { fail mistake(e) }
}

const comment_or_name = ascii_set("#\"")
const line_ends = ascii_set("\r\n")

// Writes `new_name` wherever rules that have been parsed name `old_name`, and keeps all other
// bytes.
pub fn replace_name(text: Str, old_name: Str, new_name: Str) -> Text {
  quoted = names.quoted(new_name)
  var scanner = scan.new(text), replaced = ""
  loop {
    replaced.add(scanner.eat_until_one_of(comment_or_name))
    match scanner.peek_byte() {
      none => return replaced
      some('#') => replaced.add(scanner.eat_until_one_of(line_ends))
      some(_) => {
        start = scanner.offset()
        name = read_name(edit scanner) catch _ { panic("these rules have been parsed") }
        replaced.add(if name == old_name { quoted } else { scanner.text_since(start) })
      }
    }
  }
}

fn mistake(error: scan.ParseError) -> Mistake {
  Mistake { message: "line {error.line}, column {error.column}: {error.message}" }
}

fn read_query(edit scanner: Scanner) -> Atom {
  if is_at_not(scanner) {
    fail scanner.error("a query can't begin with `not`; put it in a rule, and ask about that")
  }

  atom = read_atom(edit scanner)
  _ = scanner.eat_token(".")
  scanner.expect_end()
  atom
}

fn read_rule(edit scanner: Scanner, lines: scan.LineIndex) -> Rule {
  line = lines.line_at(scanner.offset())
  var rule = Rule { line, head: read_atom(edit scanner) }
  var joining_word = "if"
  while scanner.eat_keyword(joining_word, word_bytes) {
    read_condition(edit scanner, lines, edit rule)
    joining_word = "and"
  }

  if not scanner.eat_token(".") {
    fail scanner.error("expected `{joining_word}` or a full stop")
  }

  rule
}

fn read_condition(edit scanner: Scanner, lines: scan.LineIndex, edit rule: Rule) {
  if is_at_not(scanner) {
    _ = scanner.eat_word(word_bytes)
    line = lines.line_at(scanner.offset())
    if not is_at_atom(scanner) {
      _ = scanner.skip_to_token()
      fail scanner.error("`not` goes before one relation, and never before != or another `not`")
    }

    rule.denials.push(Denial { line, atom: read_atom(edit scanner) })
    return
  }

  if is_at_atom(scanner) {
    rule.body.push(read_atom(edit scanner))
    return
  }

  left = read_term(edit scanner)
  scanner.expect_token("!=")
  rule.differences.push((left, read_term(edit scanner)))
}

// A relation or a variable may be called `not` too, but then no word or name comes straight after.
fn is_at_not(scanner: Scanner) -> Bool {
  var ahead = copy scanner
  ahead.eat_keyword("not", word_bytes)
    and ahead.skip_to_token() is some(byte)
    and (word_bytes.has(byte) or byte == '"')
}

fn is_at_atom(scanner: Scanner) -> Bool {
  var ahead = copy scanner
  _ = ahead.eat_word(word_bytes)
  ahead.eat_token("(")
}

fn read_atom(edit scanner: Scanner) -> Atom {
  relation = read_word(edit scanner, "a relation, in lower case")
  scanner.expect_token("(")
  var terms: List<Term> = [read_term(edit scanner)]
  while scanner.eat_token(",") { terms.push(read_term(edit scanner)) }
  scanner.expect_token(")")
  Atom { relation, terms }
}

fn read_term(edit scanner: Scanner) -> Term {
  if scanner.skip_to_token() == '"' { return :name(read_name(edit scanner)) }
  if scanner.eat_keyword("_", word_bytes) { return :anyone }
  :variable(read_word(edit scanner, "a variable in lower case, or a name in double quotes"))
}

// A word can't begin with a capital, so a name that lacks its quotes isn't taken for a variable.
fn read_word(edit scanner: Scanner, expected: Str) -> Text {
  if scanner.skip_to_token() is not some('a'..='z') { fail scanner.error("expected {expected}") }
  scanner.eat_word(word_bytes)
}

// As in CSV, a quote inside a name is written twice.
fn read_name(edit scanner: Scanner) -> Text {
  start = scanner.offset()
  var parts = List<Text>()
  while scanner.eat("\"") {
    parts.push(scanner.eat_until('"'))
    if not scanner.eat("\"") {
      fail scanner.error_at(start, "this name has no closing quote")
    }
  }

  names.parse_name(parts.join("\"")) catch e { fail scanner.error_at(start, e.message) }
}
