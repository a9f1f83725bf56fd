import ./section_helpers { carry, state_fact }

test "there's no source until a language that the translator reads has the fact" {
  var section = Section()
  fact = state_fact(edit section, :rm)
  expect best_source(section, :it, []) is none
  expect best_source(section, :it, [:it, :de, :fr]) is none

  _ = carry(edit section, :rm, :de, [fact])
  expect best_source(section, :it, [:it, :fr, :de]) == :de
  expect best_source(section, :rm, Language.all) is none
}

test "the original beats its translations, and a tie goes to the translator's first choice" {
  var section = Section()
  fact = state_fact(edit section, :rm)
  _ = carry(edit section, :rm, :de, [fact])
  _ = carry(edit section, :rm, :fr, [fact])
  expect best_source(section, :it, [:de, :fr, :rm]) == :rm
  expect best_source(section, :it, [:de, :fr]) == :de
  expect best_source(section, :it, [:fr, :de]) == :fr
}

test "a translation beats the original if it supplies more, or if the original is stale" {
  var section = Section()
  german = state_fact(edit section, :de)
  _ = carry(edit section, :de, :fr, [german])
  french = state_fact(edit section, :fr)
  expect supplied(section, :fr, :it) == [german, french]
  expect best_source(section, :it, [:de, :fr]) == :fr

  _ = carry(edit section, :fr, :it, [french])
  expect supplied(section, :fr, :it) == supplied(section, :de, :it)
  expect best_source(section, :it, [:de, :fr]) == :fr
}
