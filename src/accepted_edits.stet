// Which edits a section accepts, and what they do to it. `was` is the section before the edit. None
// of this runs.
part of sections

// Whether a section with at most 200 standing facts takes this edit.
pub spec fn Section.accepts(self, new: Edit) -> Bool {
  new.base == @revision(new.language) and @permits(new) and match new.change {
    // A fact may begin in any language, however stale that version is. A full section can still be
    // corrected, but can't grow.
    :fact(fact) => @facts.size < 200 or fact.replaces.any(number => @facts.has(number))
    :wording | :restore(_) => @versions.at(new.language) is not none
    :translation(translation) => not translation.facts.is_empty()
  }
}

// Whether each fact that an edit names is one that it may. A new fact may replace one that no
// longer stands just if its own version still states that.
spec fn Section.permits(self, new: Edit) -> Bool {
  match new.change {
    :fact(fact) => every number in fact.replaces {
      @facts.has(number) or @statements.states(new.language, number)
    }
    :wording | :restore(_) => true
    :translation(translation) => every number in translation.facts {
      @lacks(new.language, number) and @source_has(translation, number)
    }
  }
}

// Texts: the edit's text is the next revision, and no other language's changes.
pub spec fn Section.keeps_text_rules(self, was: Section, new: Edit) -> Bool {
  @last_edit == was.last_edit + 1
    and @versions.at(new.language) == Version { revision: @last_edit, text: new.text }
    and every language: Language {
      language == new.language or @versions.at(language) == was.versions.at(language)
    }
}

// Facts: only a new fact ends any, and just those that it replaces. Each keeps the summary and the
// origin that it began with, and some fact stands from the first edit on.
pub spec fn Section.keeps_fact_rules(self, was: Section, new: Edit) -> Bool {
  @has_facts_after(was, new.change) and @has_origins_after(was, new) and match new.change {
    :fact(fact) => not @facts.is_empty() and every number, earlier in was.facts {
      @facts.get(number) == if fact.replaces.has(number) { none } else { some(earlier) }
    }
    :wording | :restore(_) => identical(@facts, was.facts)
    :translation(_) => not @facts.is_empty()
      and @facts.keys() == was.facts.keys()
      and has_same_facts(@facts, was.facts)
  }
}

pub spec fn Section.has_facts_after(self, was: Section, change: Change) -> Bool {
  every number: Int {
    @facts.has(number)
      == if number == @last_edit {
        change is :fact(_)
      } else {
        was.facts.has(number) and not change.names_as_replaced(number)
      }
  }
}

pub spec fn Section.has_origins_after(self, was: Section, new: Edit) -> Bool {
  every number, fact in @facts {
    if was.facts.get(number) is some(earlier) {
      fact.summary == earlier.summary and fact.origin == earlier.origin
    } else {
      new.change is :fact(added) and fact.summary == added.summary and fact.origin == new.language
    }
  }
}

// Credits: an edit credits its own version with just what it takes in. It withdraws nothing, and
// what was withdrawn stays so unless it's translated again.
pub spec fn Section.keeps_credit_rules(self, was: Section, new: Edit) -> Bool {
  @has_credits_after(was, new)
    and @last_withdrawal == was.last_withdrawal
    and @has_losses_after(was, [])
    and match new.change {
      :fact(_) => @has_work_for_the_others(new.language)
      :wording | :restore(_) => @has_no_new_work(was)
        and every language: Language { @is_current(language) == was.is_current(language) }
      :translation(translation) =>
        @has_no_new_work(was) and @has_translated(was, new.language, translation.facts)
    }
}

// Whether the latest fact is work for exactly the three languages that it wasn't written in.
spec fn Section.has_work_for_the_others(self, origin: Language) -> Bool {
  credited_since(@facts, origin, @last_edit) == @last_edit
    and every language: Language { @lacks(language, @last_edit) == (language != origin) }
}

// Only a new fact makes work, so a translation sends nothing back (rule 1).
spec fn Section.has_no_new_work(self, was: Section) -> Bool {
  every language: Language {
    every number: Int {
      if @lacks(language, number) { was.lacks(language, number) }
    }
  }
}

spec fn Section.has_translated(self, was: Section, target: Language, facts: [Int]) -> Bool {
  every language: Language {
    every number: Int {
      credited_since(@facts, language, number)
        == if language == target and facts.has(number) {
          some(@last_edit)
        } else {
          credited_since(was.facts, language, number)
        }
    }
  }
}

pub spec fn Section.has_credits_after(self, was: Section, new: Edit) -> Bool {
  every language: Language {
    every number: Int {
      if @facts.has(number) {
        credited_since(@facts, language, number)
          == if language == new.language and new.change.takes_in(@last_edit, number) {
            some(@last_edit)
          } else {
            credited_since(was.facts, language, number)
          }
      }
    }
  }
}

// Conflicts: an edit ends one only by replacing one of its facts (rule 11). A new fact is in
// conflict with just the standing facts that its author's version lacked. No other edit starts a
// conflict or hides one, even if it brings both facts into one text.
pub spec fn Section.keeps_conflict_rules(self, was: Section, new: Edit) -> Bool {
  @has_conflicts_after(was, [])
    and if new.change is :fact(_) {
      every earlier: Int {
        @in_conflict(earlier, @last_edit)
          == (@facts.has(earlier) and was.lacks(new.language, earlier))
      }
    } else {
      every earlier: Int {
        every later: Int {
          @in_conflict(earlier, later) == was.in_conflict(earlier, later)
        }
      }
    }
}

// There are three summaries of an accepted edit, since each proof needs a different one.
// - `results_from` is what consistency.stet and history.stet start from. It includes the
//   statements, so it only holds of a consistent section, which an earlier release's may not be.
// - `is_credited_for` is what lineage.stet starts from. It leaves the statements out, so it holds
//   of any section, and a route can promise it whatever is stored.
// - `continues` is what history.stet concludes, in the form that a route can promise.
// The last two are opaque, so that the store's proofs pass them on without looking inside.
pub spec fn Section.results_from(self, was: Section, new: Edit) -> Bool {
  @last_edit == was.last_edit + 1
    and was.permits(new)
    and @has_facts_after(was, new.change)
    and @has_credits_after(was, new)
    and @has_losses_after(was, [])
    and @statements.has_recorded(was.statements, @last_edit, new.language, new.change)
}

pub spec fn Section.is_credited_for(self, was: Section, new: Edit) -> Bool {
  opaque

  @last_edit == was.last_edit + 1
    and @last_withdrawal == was.last_withdrawal
    and (new.change is not :translation(_) or was.permits(new))
    and @has_facts_after(was, new.change)
    and @has_origins_after(was, new)
    and @has_credits_after(was, new)
    and every language: Language {
      @revision(language)
        == if language == new.language { @last_edit } else { was.revision(language) }
    }
}

pub spec fn Section.continues(self, was: Section, new: Edit) -> Bool {
  opaque

  @last_edit == was.last_edit + 1
    and (not @facts.is_empty()
      or (was.facts.is_empty() and was.versions.at(new.language) is not none))
    and every history: List<Edit> {
      if was.follows(history) and edit_at(history, @last_edit) == new { @follows(history) }
    }
}
