import ./section_helpers { carry, make, state_fact }

// A section, with the provenance of its translations, which a server would find in its history.
data Traced { section: Section = Section(), provenance: Provenance = Map() }

fn Traced.carry(edit self, source: Language, target: Language, facts: List<Int>) {
  @provenance[carry(edit @section, source, target, facts)] = source
}

// Returns what was reopened. "it [1]" means that Italian lost fact 1.
fn Traced.withdraw(edit self, language: Language, facts: List<Int>) -> List<Text> {
  new = Withdrawal { language, base: @section.revision(language), facts, reason: "wrong" }
  @section.withdraw(new, @provenance).map(version => "{version.language} {version.facts}")
}

// Each language translates fact 1 from the one before it.
fn chain(languages: [Language]) -> Traced {
  var traced = Traced {}
  _ = state_fact(edit traced.section, languages[0])
  for at in 1..languages.size { traced.carry(languages[at - 1], languages[at], [1]) }
  traced
}

test "a withdrawal reopens its version and every copy, whatever wording fixes came between" {
  var traced = chain([:rm, :it])
  for (source, target) in [(Language.it, Language.fr), (:fr, :de)] {
    _ = make(edit traced.section, source, :wording)
    traced.carry(source, target, [1])
  }

  before = copy traced.section
  expect traced.withdraw(:it, [1]) == ["de [1]", "fr [1]", "it [1]"]
  expect Language.all.filter(language => traced.section.is_current(language)) == [:rm]
  expect Language.all.map(language => traced.section.withdrawn_from(language).size) == [1, 1, 1, 0]
  expect traced.section.last_edit == 6 and traced.section.versions == before.versions
  expect traced.section.statements == before.statements
}

test "a withdrawal leaves its own source alone, and what came by another way" {
  var traced = chain([:de, :fr, :it])
  traced.carry(:fr, :rm, [1])
  expect traced.withdraw(:it, [1]) == ["it [1]"]

  traced.carry(:de, :it, [1])
  expect traced.withdraw(:fr, [1]) == ["fr [1]", "rm [1]"]
}

test "a version that lost a fact to one withdrawal doesn't lose it to the next" {
  var traced = chain([:de, :fr, :it, :rm])
  expect traced.withdraw(:it, [1]) == ["it [1]", "rm [1]"]
  expect traced.withdraw(:fr, [1]) == ["fr [1]"]
  expect Language.all.map(language => traced.section.facts[1].withdrawal_from(language))
    == [none, 2, 1, 1]
}

test "only a standing fact that a version has translated can be withdrawn from it" {
  var traced = chain([:de, :fr])
  _ = state_fact(edit traced.section, :de)
  before = copy traced.section

  late = Withdrawal { language: :fr, base: each(0, 1, 3), facts: [], reason: "wrong" }
  expect traced.section.withdraw(late, traced.provenance) fails :stale_base
  expect traced.withdraw(:fr, []) fails :empty_withdrawal
  expect traced.withdraw(:fr, [3, 99]) fails :not_standing
  expect traced.withdraw(:fr, [1, 3]) fails :not_translated
  expect traced.withdraw(:de, [1]) fails :not_translated
  expect traced.withdraw(:rm, [1]) fails :not_translated
  expect traced.section == before

  _ = state_fact(edit traced.section, :de, replaces: [1])
  expect traced.withdraw(:fr, [1]) fails :not_standing
}
