import ./section_helpers { carry, make, state_fact }

fn current(section: Section) -> List<Language> {
  Language.all.filter(language => section.is_current(language))
}

expect current(Section {}).is_empty()

test "a fact may begin in any language, and the other three then lack it" {
  origin = each(Language.all)
  var section = Section {}
  fact = state_fact(edit section, origin)
  expect current(section) == [origin]
  expect Language.all.count(language => section.lacking(language) == [fact]) == 3
}

test "a wording fix makes no version stale, and none current" {
  var section = Section {}
  german = state_fact(edit section, :de)
  _ = make(edit section, :de, :wording)
  expect current(section) == [:de]

  french = state_fact(edit section, :fr)
  _ = make(edit section, :fr, :wording)
  expect section.lacking(:de) == [french] and section.lacking(:fr) == [german]
}

test "a version's first text can't be a wording fix" {
  var section = Section {}
  _ = state_fact(edit section, :de)
  expect make(edit section, :rm, :wording) fails :no_text
}

test "an edit that didn't start from the latest text is refused" {
  var section = Section {}
  _ = state_fact(edit section, :it)
  _ = make(edit section, :it, :wording)
  late = Edit { language: :it, base: each(-1, 0, 1, 3), text: "tardi", change: :wording }
  expect section.apply(late) fails :stale_base
}

test "a section has at most 200 standing facts, and can still be corrected then" {
  var section = Section {}
  for _ in 0..200 { _ = state_fact(edit section, :de) }
  expect state_fact(edit section, :de) fails :too_many_facts
  expect state_fact(edit section, :de, replaces: [7]) == 201
}

test "a fact is followed through translations of translations, and never comes back" {
  var section = Section {}
  fact = state_fact(edit section, :rm)
  _ = carry(edit section, :rm, :de, [fact])
  _ = carry(edit section, :de, :fr, [fact])
  _ = carry(edit section, :fr, :it, [fact])
  expect current(section) == [:de, :fr, :it, :rm]
  expect section.facts[fact].hops_to(:it) == 3
  expect carry(edit section, :it, :rm, [fact]) fails :already_included

  _ = make(edit section, each(Language.all), :wording)
  expect current(section) == [:de, :fr, :it, :rm]
}

test "a translation carries only the facts that it names" {
  var section = Section {}
  (first, second) = (state_fact(edit section, :de), state_fact(edit section, :de))
  _ = carry(edit section, :de, :fr, [second])
  expect section.lacking(:fr) == [first]
  expect carry(edit section, :fr, :it, [second, first]) fails :not_in_source
  expect carry(edit section, :de, :it, []) fails :empty_translation
  expect carry(edit section, :de, :it, [99]) fails :not_standing
  expect section.lacking(:it) == [first, second]
}

test "a fact that arrives while the translator works stays outstanding" {
  var section = Section {}
  (first, second) = (state_fact(edit section, :de), state_fact(edit section, :de))
  both = Translation { source: :de, source_revision: first, facts: [first, second] }
  expect make(edit section, :fr, :translation(both)) fails :not_in_source
  _ = make(edit section, :fr, :translation(Translation { ..both, facts: [first] }))
  expect section.lacking(:fr) == [second]
}

test "a replaced fact is no longer work, and can't be translated or replaced again" {
  var section = Section {}
  first = state_fact(edit section, :de)
  _ = carry(edit section, :de, :fr, [first])
  second = state_fact(edit section, :fr, replaces: [first])
  expect current(section) == [:fr]
  expect section.lacking(:de) == [second] and section.lacking(:it) == [second]
  expect carry(edit section, :de, :it, [first]) fails :not_standing
  expect state_fact(edit section, :fr, replaces: [first]) fails :not_standing

  _ = carry(edit section, :fr, :it, [second])
  expect current(section) == [:fr, :it]
}

test "a version that missed a correction is still told what it has to drop" {
  var section = Section {}
  first = state_fact(edit section, :de)
  _ = carry(edit section, :de, :fr, [first])
  second = state_fact(edit section, :de, replaces: [first, first])
  third = state_fact(edit section, :de, replaces: [second])
  expect section.lacking(:fr) == [third] and section.statements.outdated(:fr, third) == [first]
  expect section.lacking(:rm) == [third] and section.statements.outdated(:rm, third).is_empty()
}

test "facts that were written independently conflict, even once both are translated" {
  var section = Section {}
  (german, french) = (state_fact(edit section, :de), state_fact(edit section, :fr))
  _ = carry(edit section, :de, :fr, [german])
  _ = carry(edit section, :fr, :de, [french])
  expect section.conflicts_of(french) == [german] and section.is_disputed()
}

test "a fact that's written on top of a translation of a translation is no conflict" {
  var section = Section {}
  german = state_fact(edit section, :de)
  _ = carry(edit section, :de, :fr, [german])
  _ = carry(edit section, :fr, :it, [german])
  _ = state_fact(edit section, :it)
  expect not section.is_disputed()
}

test "two corrections of one fact conflict, until a third replaces them" {
  var section = Section {}
  hours = state_fact(edit section, :de)
  _ = carry(edit section, :de, :fr, [hours])
  german = state_fact(edit section, :de, replaces: [hours])
  french = state_fact(edit section, :fr, replaces: [hours])
  expect section.conflicts_of(french) == [german]

  // Correcting one side, still without the other, only moves the conflict.
  again = state_fact(edit section, :de, replaces: [german])
  expect section.conflicts_of(again) == [french] and section.conflicts_of(french).is_empty()

  _ = state_fact(edit section, :it, replaces: [french, again])
  expect not section.is_disputed() and current(section) == [:it]
}

test "reconciling settles only the facts that it names, and translates nothing" {
  var section = Section {}
  (german, french) = (state_fact(edit section, :de), state_fact(edit section, :fr))
  italian = state_fact(edit section, :it)
  section.reconcile([french, german])
  expect section.conflicts_of(french).is_empty()
  expect section.conflicts_of(italian) == [german, french]
  expect section.lacking(:de) == [french, italian]
  expect section.reconcile([german, french]) fails :no_conflict
  expect section.reconcile([italian, italian]) fails :no_conflict
  expect section.reconcile([german, italian, 99]) fails :not_standing
}
