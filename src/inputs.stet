// Everything that an evaluation's answers depend on.
import bytes
import sha256
import ./people { People }
import ./plan { Plan }
import ./records { Records }
import ./rules { Rules }

// Raise this after any change to how rules are read, people are numbered, indexes are chosen or
// runs are laid out, so that the progress of an earlier build counts as stale.
const engine_version: u8 = 3

pub type Fingerprint = [u8; 32]

pub type Inputs {
  pub readonly records: Records,
  pub readonly rules: Rules,
  pub readonly people: People,
  pub readonly plan: Plan,
  pub readonly fingerprint: Fingerprint,
}
  claim @plan.is_for(@rules)

  // Every record and every byte of the rules goes into the fingerprint.
  claim @fingerprint == sha256.sha256_of(
    [engine_version] + sha256.sha256_of(bytes.written(@records)) + sha256.sha256_of(@rules.text)
  )

pub fn Inputs.new(take records: Records, take rules: Rules) -> Inputs {
  var hash = sha256.Sha256.new()
  hash.add([engine_version])
  hash.add(sha256.sha256(bytes.encode(records)))
  hash.add(sha256.sha256(rules.text))
  people = People.of(records, rules.names())
  plan = Plan.of(rules, people)
  Inputs { records, rules, people, plan, fingerprint: hash.digest() }
}
