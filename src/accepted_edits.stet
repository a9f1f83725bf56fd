// What an accepted edit does to a section, where `was` is the section before it. None of this runs.
part of sections

// Whether each fact that an edit names is one that it may. A new fact may replace one that no
// longer stands just if its own version still states that.
spec fn Section.permits(self, new: Edit) -> Bool {
  match new.change {
    :fact(fact) => every number in fact.replaces {
      @facts.has(number) or @statements.states(new.language, number)
    }
    :wording | :restore(_) => true
    :translation(translation) => every number in translation.facts {
      @lacks(new.language, number) and @source_has(translation, number)
    }
  }
}

pub spec fn Section.has_origins_after(self, was: Section, new: Edit) -> Bool {
  every number, fact in @facts {
    if was.facts.get(number) is some(earlier) {
      fact.summary == earlier.summary and fact.origin == earlier.origin
    } else {
      new.change is :fact(added) and fact.summary == added.summary and fact.origin == new.language
    }
  }
}

pub spec fn Section.has_facts_after(self, was: Section, change: Change) -> Bool {
  every number: Int {
    @facts.has(number)
      == if number == @last_edit {
        change is :fact(_)
      } else {
        was.facts.has(number) and not change.names_as_replaced(number)
      }
  }
}

pub spec fn Section.has_credits_after(self, was: Section, new: Edit) -> Bool {
  every language: Language {
    every number: Int {
      if @facts.has(number) {
        credited_since(@facts, language, number)
          == if language == new.language and new.change.takes_in(@last_edit, number) {
            some(@last_edit)
          } else {
            credited_since(was.facts, language, number)
          }
      }
    }
  }
}

// Three proofs each need their own summary of an accepted edit, and these can't be one.
// - `results_from` is what consistency.stet and history.stet start from. It includes the
//   statements, so it only holds of a consistent section, which an earlier release's may not be.
// - `is_credited_for` is what lineage.stet starts from. It leaves the statements out, so it holds
//   of any section, and a route can promise it whatever is stored.
// - `continues` is what history.stet concludes, in the form that a route can promise.
// The last two are opaque, so that the store's proofs pass them on without looking inside.
pub spec fn Section.results_from(self, was: Section, new: Edit) -> Bool {
  @last_edit == was.last_edit + 1
    and was.permits(new)
    and @has_facts_after(was, new.change)
    and @has_credits_after(was, new)
    and @has_losses_after(was, [])
    and @statements.has_recorded(was.statements, @last_edit, new.language, new.change)
}

pub spec fn Section.is_credited_for(self, was: Section, new: Edit) -> Bool {
  opaque

  @last_edit == was.last_edit + 1
    and @last_withdrawal == was.last_withdrawal
    and (new.change is not :translation(_) or was.permits(new))
    and @has_facts_after(was, new.change)
    and @has_origins_after(was, new)
    and @has_credits_after(was, new)
    and every language: Language {
      @revision(language)
        == if language == new.language { @last_edit } else { was.revision(language) }
    }
}

pub spec fn Section.continues(self, was: Section, new: Edit) -> Bool {
  opaque

  @last_edit == was.last_edit + 1
    and (not @facts.is_empty()
      or (was.facts.is_empty() and was.versions.at(new.language) is not none))
    and every history: List<Edit> {
      if was.follows(history) and edit_at(history, @last_edit) == new { @follows(history) }
    }
}
