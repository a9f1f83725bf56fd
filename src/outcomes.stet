// Applying an edit to its section, and what its author is then told.
import json { Json }
import ./audit
import ./languages { Language }
import ./sections { Edit, Section }
import ./state { Copied }

// The last three fields are the author's warnings (rule 9).
pub data Outcome is Json {
  revision: Int,
  current: Bool,
  lacks: List<Int>,
  conflicts_with: List<Int>,
  dropped: List<Int>,
  unseen: List<UnseenFact>,
  copies: List<Copied>,
}

pub data UnseenFact { fact: Int, origin: Language, summary: Text }

// Makes an edit whose author wrote its text, or fails with a Refusal.
pub inline fn apply_written(edit section: Section, new: Edit) -> Outcome {
  claim if succeeds {
    every number: Int {
      result.dropped.has(number)
        == ((old section).statements.states(new.language, number)
          and not section.statements.states(new.language, number))
    }
  }

  // Nobody is told to take a true statement out of their text.
  claim if succeeds and (old section).is_consistent() {
    every number in result.dropped { not section.facts.has(number) }
  }

  // Nobody ends a standing fact that their version lacked without being told which.
  claim if succeeds {
    every number: Int {
      result.unseen.any(ended => ended.fact == number)
        == ((old section).lacks(new.language, number) and not section.facts.has(number))
    }
  }

  claim if succeeds {
    every ended in result.unseen {
      (old section).facts.get(ended.fact) is some(fact)
        and ended.origin == fact.origin
        and ended.summary == fact.summary
    }
  }

  stated = section.statements.stated_by(new.language)
  unseen = unseen_by(section, new)
  apply_for_store(edit section, new)

  // A version goes on stating each fact that still stands.
  prove if (old section).is_consistent() {
    every number in stated {
      if section.facts.has(number) { section.statements.states(new.language, number) }
    }
  }

  Outcome {
    revision: section.last_edit,
    current: section.is_current(new.language),
    lacks: section.lacking(new.language),
    conflicts_with: if new.change is :fact(_) {
      section.conflicts_of(section.last_edit)
    } else {
      []
    },
    dropped: stated.filter(number => not section.statements.states(new.language, number)),
    unseen,
    copies: [],
  }
}

// Makes a restore, or fails with a Refusal. Its warnings come from the history.
pub inline fn apply_restore(
  edit section: Section,
  new: Edit,
  take dropped: List<Int>,
  take copies: List<Copied>,
) -> Outcome {
  // It ends no fact, so none is unseen.
  claim if succeeds and new.change is :restore(_) {
    result.unseen.is_empty() and identical(section.facts, old section.facts)
  }

  apply_for_store(edit section, new)
  Outcome {
    revision: section.last_edit,
    current: section.is_current(new.language),
    lacks: section.lacking(new.language),
    conflicts_with: [],
    dropped,
    unseen: [],
    copies,
  }
}

// Makes the edit, and claims what the store needs to accept it along with its record. This and its
// callers are inline so that the store's proofs can see the edit.
inline fn apply_for_store(edit section: Section, new: Edit) {
  claim if succeeds { audit.explains(new, [], old section, section) }
  claim if succeeds {
    section.continues(old section, new) and section.is_credited_for(old section, new)
  }

  claim if succeeds and new.change is not :fact(_) {
    state.decided_by_staff(section) == state.decided_by_staff(old section)
  }

  section.apply(new)
}

// Returns the standing facts that this edit would end, and that its version lacks.
fn unseen_by(section: Section, new: Edit) -> List<UnseenFact> {
  claim every number: Int {
    result.any(ended => ended.fact == number)
      == (section.lacks(new.language, number) and new.change.names_as_replaced(number))
  }

  claim every ended in result {
    section.facts.get(ended.fact) is some(fact)
      and ended.origin == fact.origin
      and ended.summary == fact.summary
  }

  :fact(added) = new.change else return []
  section.lacking(new.language).filter(number => added.replaces.has(number)).map(number => {
    fact = section.facts[number]
    UnseenFact { fact: number, origin: fact.origin, summary: fact.summary }
  })
}
