// Compares the checker with the model in model.tests, on generated files.
import json
import random
import ./checker { Verdict }
import ./model { Row }

// Gives the file to the checker in chunks that end anywhere.
fn verdict_on(edit rng: random.Rng, rows: [Row]) -> Verdict {
  file = model.file_of(rows).replace("\n", ["\n", "\r\n"][rng.below(2)])
  var at = 0
  checker.check(
    () => {
      if at == file.size { return none }
      from = replace(edit at, min(at + 1 + rng.below(300), file.size))
      copy file.bytes[from..at]
    },
    () => {},
  )
}

// Returns the rules that a generated file broke.
fn compare_one_file(edit rng: random.Rng) -> List<Text> {
  var rows = model.sound_release(edit rng, 1 + rng.below(3))
  for _ in 0..rng.below(5) { model.damage(edit rng, edit rows) }
  rng.shuffle(edit rows)

  expected = model.report(rows)
  match verdict_on(edit rng, rows) {
    :sound(genes) => {
      expect expected.is_empty()
      expect genes.map(gene => (gene.id, json.encode(gene))) == model.genes(rows)
    }
    :faulty(found) => {
      expect not found.is_empty()
      expect found.map(it => (Int(it.line), "{it.rule.name}")).sorted() == expected
    }
  }

  expected.map(((_, rule)) => rule)
}

test "the report names just the lines that the model does, and a sound file loses nothing" {
  var rng = random.new(1), accepted = 0, rules_seen = Set<Text>()
  for _ in 0..3_000 {
    broken = compare_one_file(edit rng)
    if broken.is_empty() { accepted += 1 }
    rules_seen.extend(broken)
  }

  // The generator has to reach both verdicts, and every rule that the model knows.
  expect accepted > 500 and rules_seen.size == 7
}

// Unlike the test above, this gets new files from `stet test --for`.
test "the checker agrees with the model from any seed" (seed: u32) {
  var rng = random.new(seed)
  _ = compare_one_file(edit rng)
}
