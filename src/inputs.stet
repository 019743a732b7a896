// Everything that an evaluation's answers depend on.
import bytes
import runtime
import sha256
import ./people { People }
import ./plan { Plan }
import ./records { Records }
import ./rules { Rules }
import ./syntax { Term }

// A hash of a program's code. What progress means depends on how that code reads rules, numbers
// people, plans joins and lays out runs, so each build only takes up its own.
pub type Build = [u8; 8]

pub fn this_build() -> Build {
  id = runtime.read(:build_id) else panic("a native build has an id")
  u64.wrap(id).le_bytes()
}

pub type Fingerprint = [u8; 32]

pub type Inputs {
  pub readonly build: Build,
  pub readonly records: Records,
  pub readonly rules: Rules,
  pub readonly people: People,
  pub readonly plan: Plan,
  pub readonly fingerprint: Fingerprint,
}
  claim @plan.is_for(@rules)

  // The build, every record and every byte of the rules go into the fingerprint.
  claim @fingerprint == sha256.sha256_of(
    @build[..] + sha256.sha256_of(bytes.written(@records)) + sha256.sha256_of(@rules.text)
  )

pub fn Inputs.new(build: Build, take records: Records, take rules: Rules) -> Inputs {
  var hash = sha256.Sha256.new()
  hash.add(build)
  hash.add(sha256.sha256(bytes.encode(records)))
  hash.add(sha256.sha256(rules.text))
  people = People.of(records, rules.names())
  plan = Plan.of(rules, people)
  Inputs { build, records, rules, people, plan, fingerprint: hash.digest() }
}

// The names in the rules' conditions or in a query that no record and no conclusion has, each once.
pub fn Inputs.unknown_names(self, query: [Term]) -> List<Text> {
  asked = Set.of(syntax.names_in(@rules.all.flat_map(rule => rule.condition_terms()) + query))
  if asked.is_empty() { return [] }

  var known = Set.of(syntax.names_in(@rules.all.flat_map(rule => rule.head.terms)))
  for record in @records.all {
    if asked.has(record.parent) { known.add(record.parent) }
    if asked.has(record.child) { known.add(record.child) }
  }

  asked.keys().filter(name => not known.has(name))
}
