import ./section_helpers { carry, state_fact }
import ./sections { Section }

test "a long chain of corrections keeps only the facts that some version states" {
  var section = Section(), latest = state_fact(edit section, :de)
  _ = carry(edit section, :de, :it, [latest])
  for _ in 0..1_000 { latest = state_fact(edit section, :de, replaces: [latest]) }
  expect section.statements.facts.keys() == [1, latest]
  expect section.statements.facts[latest].replaces == [1, latest - 1]

  _ = carry(edit section, :de, :it, [latest])
  expect section.statements.facts.keys() == [latest]
}
