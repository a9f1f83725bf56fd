// Whether what's on record accounts for what changed in a section. The store's rules ask this of
// every change, so it shares no logic with the code that makes edits and reconciliations.
import ./languages { Language }
import ./sections { Edit, Fact, Section, Version }

// `made` is none if no edit was recorded. This leaves conflicts to `explains_conflicts`.
pub fn explains(made: Edit?, was: Section, now: Section) -> Bool {
  explains_texts(made, was, now)
    and explains_facts(made, was, now)
    and explains_credits(made, was, now)
    and explains_statements(made, was, now)
}

fn explains_texts(made: Edit?, was: Section, now: Section) -> Bool {
  Language.all.all(language => {
    if made is some(new) and new.language == language {
      new.base == (was.versions.at(language)?.revision else 0)
        and now.versions.at(language) is some(Version { revision, text })
        and revision == now.last_edit
        and text == new.text
    } else {
      now.versions.at(language) == was.versions.at(language)
    }
  })
}

fn explains_facts(made: Edit?, was: Section, now: Section) -> Bool {
  keeps_the_rest = was.facts.all((number, fact) => {
    is_replaced = made is some(Edit { change: :fact(new), .. }) and new.replaces.has(number)
    kept = now.facts.get(number) else return is_replaced
    not is_replaced and kept.summary == fact.summary and kept.origin == fact.origin
  })

  adds_no_other = now.facts.all((number, _) => {
    was.facts.has(number)
      or (number == now.last_edit and made is some(Edit { change: :fact(_), .. }))
  })

  adds_the_new_one = if made is some(Edit { language, change: :fact(new), .. }) {
    now.facts.get(now.last_edit) is some(added)
      and added.summary == new.summary
      and added.origin == language
  } else {
    true
  }

  keeps_the_rest and adds_no_other and adds_the_new_one
}

fn explains_credits(made: Edit?, was: Section, now: Section) -> Bool {
  claim if made is some(new) { result == now.has_credits_after(was, new) }

  now.facts.all((number, _) => Language.all.all(language => {
    is_declared =
      made is some(new) and new.language == language and declares(new, now.last_edit, number)
    credit(now, language, number)
      == if is_declared { some(now.last_edit) } else { credit(was, language, number) }
  }))
}

// The revision from which a version is credited with a fact.
fn credit(section: Section, language: Language, number: Int) -> Int? {
  claim result == sections.credited_since(section.facts, language, number)

  fact = try section.facts.get(number)
  if fact.coverage.at(language) is :included(since, _) { since } else { none }
}

fn declares(made: Edit, revision: Int, number: Int) -> Bool {
  match made.change {
    :fact(_) => number == revision
    :wording => false
    :translation(translation) => translation.facts.has(number)
  }
}

// A section from the first release is given its statements once, with no edit.
fn explains_statements(made: Edit?, was: Section, now: Section) -> Bool {
  made is not none or was.statements.is_empty() or now.statements == was.statements
}

// `reconciled` has the facts of the reconciliation that was recorded, or is empty if none was.
pub fn explains_conflicts(reconciled: [Int], was: Section, now: Section) -> Bool {
  claim result == now.has_conflicts_after(was, reconciled)

  kept = was.facts.keys().filter(number => now.facts.has(number))
  now.facts.all((later, fact) => {
    // A new fact is checked too, or a conflict could be cleared in the change that starts it.
    old_fact = was.facts.get(later) else return kept.all(earlier => {
      fact.unaware_of.has(earlier) == (credit(was, fact.origin, earlier) is none)
    })

    is_named = reconciled.has(later)

    // This is for speed.
    if not is_named and fact.unaware_of == old_fact.unaware_of { return true }
    kept.all(earlier => {
      fact.unaware_of.has(earlier)
        == (old_fact.unaware_of.has(earlier) and not (is_named and reconciled.has(earlier)))
    })
  })
}

// Whether these facts all stand, and a conflict among them has ended.
pub fn were_reconciled(facts: [Int], was: Section, now: Section) -> Bool {
  claim result
    == (facts.all(number => was.facts.has(number) and now.facts.has(number))
      and any later in facts {
        any earlier in facts {
          was.in_conflict(earlier, later) and not now.in_conflict(earlier, later)
        }
      })

  facts.all(number => was.facts.has(number) and now.facts.has(number)) and facts.any(later => {
    was.facts[later].unaware_of.any(earlier => {
      facts.has(earlier) and not now.facts[later].unaware_of.has(earlier)
    })
  })
}
