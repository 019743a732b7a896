// Random stores, for the tests that compare the program with the model.
import random
import server/scenarios { write_file }
import /src/main { output_of, set_rules_to }
import /src/model { Clause, Pattern, Relation }

// What the model believes that the store holds.
pub data World { records: List<(Text, Text)>, clauses: List<Clause> }

pub fn World.random(edit rng: random.Rng, has_not: Bool) -> World {
  records = List.filled_by(rng.below(7), _ => model.random_record(edit rng))
  World { records, clauses: random_clauses(edit rng, has_not) }
}

pub fn random_clauses(edit rng: random.Rng, has_not: Bool) -> List<Clause> {
  if has_not { model.random_clauses_with_not(edit rng) } else { model.random_clauses(edit rng) }
}

pub fn World.save(self) {
  write_file("world.csv", "parent,child\n" + @records.map(((p, c)) => "{p},{c}\n").join(""))
  _ = output_of("db load --replace world.csv")
  set_rules_to(@clauses.map(clause => clause.written()).join("\n"))
}

// Expects the model's answers for every relation, and for one query that picks among them.
pub fn World.check_answers(self, edit rng: random.Rng, db: Str) {
  expected = model.solve(@records, @clauses)
  for relation in Relation.all {
    everything = Pattern { relation, terms: List.filled(relation.width, "_") }
    for query in [everything, model.random_pattern(edit rng, relation)] {
      expect output_of("{db} query '{query.written()}'") == expected.answers(query)
    }
  }
}

// With a small buffer, even these few facts spill to disk and take several blocks.
pub fn random_options(edit rng: random.Rng) -> Text {
  "db --buffer {[1, 2, 5, 1000][rng.below(4)]}"
}
