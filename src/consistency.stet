// What ties a section's statements to its facts, and why no edit can undo that. None of this runs.
part of sections

// Whether `statements` agrees with `facts`. This can't be a claim on the type, since the first
// release's sections are read without their statements.
pub spec fn Section.is_consistent(self) -> Bool {
  @states_what_it_took_in()
    and @states_only_past_facts()
    and @links_only_to_replaced_facts()
    and @accounts_for_replaced_facts()
}

// A withdrawn fact is still in the text.
spec fn Section.states_what_it_took_in(self) -> Bool {
  every language: Language {
    every number: Int {
      if @facts.has(number) {
        @statements.states(language, number)
          == (@includes(language, number) or @has_lost(language, number))
      }
    }
  }
}

spec fn Section.states_only_past_facts(self) -> Bool {
  every number: Int {
    if @statements.is_stated(number) { number <= @last_edit }
  }
}

// What a stated fact replaces doesn't stand, and isn't stated beside it.
spec fn Section.links_only_to_replaced_facts(self) -> Bool {
  every language: Language {
    every later: Int {
      every earlier: Int {
        if @statements.states(language, later) and @statements.links(later, earlier) {
          earlier < later and not @facts.has(earlier) and not @statements.states(language, earlier)
        }
      }
    }
  }
}

// Whatever is still stated either stands, or is outdated by a fact that does.
spec fn Section.accounts_for_replaced_facts(self) -> Bool {
  every number: Int {
    if @statements.is_stated(number) and not @facts.has(number) {
      any later: Int { @facts.has(later) and @statements.links(later, number) }
    }
  }
}

// Whether the edit with this revision writes a fact or translates it.
pub spec fn Change.takes_in(self, revision: Int, number: Int) -> Bool {
  match self {
    :fact(_) => number == revision
    :wording | :restore(_) => false
    :translation(translation) => translation.facts.has(number)
  }
}

pub spec fn Change.names_as_replaced(self, number: Int) -> Bool {
  self is :fact(fact) and fact.replaces.has(number)
}

pub spec fn Section.has_credits_without(self, was: Section, reopened: [Reopened]) -> Bool {
  opaque

  every language: Language {
    every number: Int {
      if @facts.has(number) {
        credited_since(@facts, language, number)
          == if is_reopened(reopened, language, number) {
            none
          } else {
            credited_since(was.facts, language, number)
          }
      }
    }
  }
}

// Just what's reopened is newly withdrawn, and it stays so until its version is credited again.
pub spec fn Section.has_losses_after(self, was: Section, reopened: [Reopened]) -> Bool {
  opaque

  every language: Language {
    every number: Int {
      if @facts.has(number) {
        if is_reopened(reopened, language, number) {
          withdrawn_by(@facts, language, number) == @last_withdrawal
        } else {
          @includes(language, number)
            or withdrawn_by(@facts, language, number) == withdrawn_by(was.facts, language, number)
        }
      }
    }
  }
}

proof fn edit_keeps_consistency(was: Section, now: Section, new: Edit) {
  require was.is_consistent() and now.results_from(was, new)
  claim now.is_consistent()

  prove every number: Int {
    if was.facts.has(number) { was.statements.is_stated(number) }
  } by {
    prove was.includes(was.facts[number].origin, number)
  }

  prove now.states_what_it_took_in() by { cases new.change }
  prove now.states_only_past_facts() by { cases new.change }
  prove now.links_only_to_replaced_facts() by { cases new.change }
  prove every number: Int {
    if now.facts.has(number) { now.statements.is_stated(number) }
  } by {
    prove now.includes(now.facts[number].origin, number)
  }

  // Whatever a replaced fact outdated, the new one does.
  prove every replaced: Int {
    every number: Int {
      if new.change.names_as_replaced(replaced)
          and was.statements.is_stated(number)
          and (number == replaced or was.statements.links(replaced, number)) {
        now.facts.has(now.last_edit) and now.statements.links(now.last_edit, number)
      }
    }
  }

  prove every later: Int {
    every number: Int {
      if was.facts.has(later)
          and was.statements.links(later, number)
          and not new.change.names_as_replaced(later) {
        now.facts.has(later) and now.statements.links(later, number)
      }
    }
  }

  prove now.accounts_for_replaced_facts() by { cases new.change }
}
