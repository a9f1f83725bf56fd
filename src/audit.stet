// Whether what's on record accounts for what changed in a section. The store's rules ask this of
// every change, so it shares no logic with the code that makes edits, reconciliations and
// withdrawals.
import ./languages { Language }
import ./sections { Edit, Fact, Provenance, Reopened, Section, Version, Withdrawal }

// `made` is none if no edit was recorded, and `reopened` is empty if no withdrawal was. This leaves
// conflicts to `explains_conflicts`.
pub fn explains(made: Edit?, reopened: [Reopened], was: Section, now: Section) -> Bool {
  // The upgrade changes nothing else.
  claim if made is none
      and reopened.is_empty()
      and identical(now.facts, was.facts)
      and now.versions == was.versions {
    result == explains_statements(made, was, now)
  }

  explains_texts(made, was, now)
    and explains_facts(made, was, now)
    and explains_credits(made, reopened, was, now)
    and explains_withdrawn(reopened, was, now)
    and explains_statements(made, was, now)
}

fn explains_texts(made: Edit?, was: Section, now: Section) -> Bool {
  Language.all.all(language => {
    if made is some(new) and new.language == language {
      new.base == (was.versions.at(language)?.revision else 0)
        and now.versions.at(language) is some(Version { revision, text })
        and revision == now.last_edit
        and text == new.text
    } else {
      now.versions.at(language) == was.versions.at(language)
    }
  })
}

fn explains_facts(made: Edit?, was: Section, now: Section) -> Bool {
  claim if made is some(new)
      and now.last_edit > was.last_edit
      and now.has_facts_after(was, new.change)
      and now.has_origins_after(was, new) {
    result
  }

  claim if made is none and sections.has_same_facts(now.facts, was.facts) { result }

  keeps_the_rest = was.facts.all((number, fact) => {
    is_replaced = made is some(Edit { change: :fact(new), .. }) and new.replaces.has(number)
    kept = now.facts.get(number) else return is_replaced
    not is_replaced and kept.summary == fact.summary and kept.origin == fact.origin
  })

  adds_no_other = now.facts.all((number, _) => {
    was.facts.has(number)
      or (number == now.last_edit and made is some(Edit { change: :fact(_), .. }))
  })

  adds_the_new_one = if made is some(Edit { language, change: :fact(new), .. }) {
    now.facts.get(now.last_edit) is some(added)
      and added.summary == new.summary
      and added.origin == language
  } else {
    true
  }

  keeps_the_rest and adds_no_other and adds_the_new_one
}

fn explains_credits(made: Edit?, reopened: [Reopened], was: Section, now: Section) -> Bool {
  claim if made is some(new) and reopened.is_empty() { result == now.has_credits_after(was, new) }
  claim if made is none { result == now.has_credits_without(was, reopened) }

  now.facts.all((number, _) => Language.all.all(language => {
    if lists(reopened, language, number) { return credit(now, language, number) is none }

    is_declared =
      made is some(new) and new.language == language and declares(new, now.last_edit, number)
    credit(now, language, number)
      == if is_declared { some(now.last_edit) } else { credit(was, language, number) }
  }))
}

// A fact counts as withdrawn from a version, under that withdrawal's number, until it's credited
// again.
fn explains_withdrawn(reopened: [Reopened], was: Section, now: Section) -> Bool {
  claim result == now.has_losses_after(was, reopened)

  now.facts.all((number, _) => Language.all.all(language => {
    if lists(reopened, language, number) {
      return loss(now, language, number) == now.last_withdrawal
    }

    credit(now, language, number) is not none
      or loss(now, language, number) == loss(was, language, number)
  }))
}

// The withdrawal by which a version lacks a fact.
fn loss(section: Section, language: Language, number: Int) -> Int? {
  claim result == sections.withdrawn_by(section.facts, language, number)

  fact = try section.facts.get(number)
  if fact.coverage.at(language) is :withdrawn(withdrawal) { withdrawal } else { none }
}

fn lists(reopened: [Reopened], language: Language, number: Int) -> Bool {
  claim result == sections.is_reopened(reopened, language, number)

  reopened.any(version => version.language == language and version.facts.has(number))
}

// The revision from which a version is credited with a fact.
fn credit(section: Section, language: Language, number: Int) -> Int? {
  claim result == sections.credited_since(section.facts, language, number)

  fact = try section.facts.get(number)
  if fact.coverage.at(language) is :included(since, _) { since } else { none }
}

fn declares(made: Edit, revision: Int, number: Int) -> Bool {
  match made.change {
    :fact(_) => number == revision
    :wording | :restore(_) => false
    :translation(translation) => translation.facts.has(number)
  }
}

// A section from the first release is given its statements once, with no edit.
fn explains_statements(made: Edit?, was: Section, now: Section) -> Bool {
  made is not none or was.statements.is_empty() or now.statements == was.statements
}

// `reconciled` has the facts of the reconciliation that was recorded, or is empty if none was.
pub fn explains_conflicts(reconciled: [Int], was: Section, now: Section) -> Bool {
  claim result == now.has_conflicts_after(was, reconciled)

  kept = was.facts.keys().filter(number => now.facts.has(number))
  now.facts.all((later, fact) => {
    // A new fact is checked too, or a conflict could be cleared in the change that starts it.
    old_fact = was.facts.get(later) else return kept.all(earlier => {
      fact.unaware_of.has(earlier) == (credit(was, fact.origin, earlier) is none)
    })

    is_named = reconciled.has(later)

    // This is for speed.
    if not is_named and fact.unaware_of == old_fact.unaware_of { return true }
    kept.all(earlier => {
      fact.unaware_of.has(earlier)
        == (old_fact.unaware_of.has(earlier) and not (is_named and reconciled.has(earlier)))
    })
  })
}

// Whether these facts all stand, and a conflict among them has ended.
pub fn were_reconciled(facts: [Int], was: Section, now: Section) -> Bool {
  claim result
    == (facts.all(number => was.facts.has(number) and now.facts.has(number))
      and any later in facts {
        any earlier in facts {
          was.in_conflict(earlier, later) and not now.in_conflict(earlier, later)
        }
      })

  facts.all(number => was.facts.has(number) and now.facts.has(number)) and facts.any(later => {
    was.facts[later].unaware_of.any(earlier => {
      facts.has(earlier) and not now.facts[later].unaware_of.has(earlier)
    })
  })
}

// Whether a withdrawal fits the section, and `reopened` has just what it takes away: its facts,
// from its own version and from each that took them from one that's reopened.
pub fn reopens_just_the_copies(
  made: Withdrawal,
  reopened: [Reopened],
  provenance: Provenance,
  was: Section,
) -> Bool {
  claim result == (was.may_lose(made) and was.reopens(made, provenance, reopened))

  fits = made.base == (was.versions.at(made.language)?.revision else 0)
    and not made.facts.is_empty()
    and made.facts.all(
      number => credit(was, made.language, number) is not none
        and was.facts[number].origin != made.language
    )

  names_no_other = reopened.all(version => version.facts.all(number => made.facts.has(number)))
  fits and names_no_other and made.facts.all(number => Language.all.all(language => {
    is_copy =
      source(was, provenance, language, number) is some(from) and lists(reopened, from, number)
    lists(reopened, language, number) == (language == made.language or is_copy)
  }))
}

// The language that a version has a fact from, if it has it by a translation.
fn source(section: Section, provenance: Provenance, language: Language, number: Int) -> Language? {
  claim result
    == if section.facts.get(number) is some(fact) {
      fact.source_of(language, provenance)
    } else {
      none
    }

  since = try credit(section, language, number)
  if section.facts[number].origin == language { none } else { provenance.get(since) }
}
