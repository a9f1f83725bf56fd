// What README.md's terms mean, given every edit that a section has had, and the proof that the
// little that a section keeps gives the same answers. None of this runs.
//
// Revision n is `history[n - 1]`, and `until` is the last revision that counts.
part of sections

pub spec fn edit_at(history: [Edit], revision: Int) -> Edit? {
  if 1 <= revision <= history.size { history[revision - 1] } else { none }
}

// A fact stands until a later one names it as replaced.
pub spec fn stands(history: [Edit], until: Int, number: Int) -> Bool {
  if until <= 0 { return false }
  latest = edit_at(history, until) else return false
  if number == until { return latest.change is :fact(_) }
  stands(history, until - 1, number) and not latest.change.names_as_replaced(number)
}

// Whether one fact replaces another, directly or through a chain.
pub spec fn replaces(history: [Edit], later: Int, earlier: Int) -> Bool {
  decreases later
  claim if result { earlier < later }

  made = edit_at(history, later) else return false
  any named in 1..later {
    made.change.names_as_replaced(named) and (named == earlier or replaces(history, named, earlier))
  }
}

// Whether a fact has been written in this language, or translated into it.
pub spec fn has_taken_in(history: [Edit], until: Int, language: Language, number: Int) -> Bool {
  if until <= 0 { return false }
  latest = edit_at(history, until) else return false
  (latest.language == language and latest.change.takes_in(until, number))
    or has_taken_in(history, until - 1, language, number)
}

pub spec fn has_corrected(history: [Edit], until: Int, language: Language, number: Int) -> Bool {
  any later: Int {
    has_taken_in(history, until, language, later) and replaces(history, later, number)
  }
}

pub spec fn still_states(history: [Edit], until: Int, language: Language, number: Int) -> Bool {
  has_taken_in(history, until, language, number)
    and not has_corrected(history, until, language, number)
}

pub spec fn drops(history: [Edit], revision: Int, language: Language, number: Int) -> Bool {
  still_states(history, revision - 1, language, number)
    and not still_states(history, revision, language, number)
}

// The edit that wrote a revision's text, which is that revision unless it's a restore.
pub spec fn written_at(history: [Edit], revision: Int) -> Int {
  decreases revision

  some(Edit { change: :restore(restore), .. }) = edit_at(history, revision) else return revision
  if 1 <= restore.from_revision < revision {
    written_at(history, restore.from_revision)
  } else {
    revision
  }
}

// Even a restore never tells its author to take a true statement out of their text.
pub proof fn no_dropped_fact_stands(
  section: Section,
  history: [Edit],
  revision: Int,
  language: Language,
  number: Int,
) {
  require section.follows(history) and revision <= section.last_edit
  claim if drops(history, revision, language, number) {
    not stands(history, section.last_edit, number)
  }
}

// A version lacks just the standing facts that it has never taken in, or has lost by a withdrawal.
pub proof fn lacking_is_exact(section: Section, history: [Edit], language: Language, number: Int) {
  require section.follows(history)
  claim section.lacking(language).has(number)
    == (stands(history, section.last_edit, number)
      and (not has_taken_in(history, section.last_edit, language, number)
        or section.has_lost(language, number)))
}

// The very text that a translator read had each fact that they're credited with (rule 4).
// A rule of the store sees to it that a translation names that text's language.
pub proof fn credit_comes_from_the_text_read(
  was: Section,
  now: Section,
  new: Edit,
  translation: Translation,
  history: [Edit],
) {
  require was.follows(history)
    and now.results_from(was, new)
    and new.change == :translation(translation)
  require translation.source_revision <= was.last_edit
  claim every number in translation.facts {
    has_taken_in(history, translation.source_revision, translation.source, number)
  }
}

// A translator is told to drop all that a correction replaces and their version still states,
// and nothing that it has already had corrected (rule 7).
pub proof fn outdated_of_correction_is_exact(
  section: Section,
  history: [Edit],
  language: Language,
  correction: Int,
  earlier: Int,
) {
  require section.follows(history) and section.facts.has(correction)
  claim section.statements.is_stated(correction)  // So `outdated` finds it.
  claim section.statements.outdated(language, correction).has(earlier)
    == (replaces(history, correction, earlier)
      and still_states(history, section.last_edit, language, earlier))
}

// Nobody is ever told to take a true statement out of their text.
pub proof fn no_standing_fact_is_outdated(
  section: Section,
  history: [Edit],
  language: Language,
  correction: Int,
) {
  require section.follows(history) and section.facts.has(correction)
  claim every earlier in section.statements.outdated(language, correction) {
    not stands(history, section.last_edit, earlier)
  }

  prove section.includes(section.facts[correction].origin, correction)
}

// Whoever reads a version, or is handed it as a source, is warned of each replaced fact in it, and
// of nothing else (rule 8).
pub proof fn outdated_of_version_is_exact(
  section: Section,
  history: [Edit],
  language: Language,
  number: Int,
) {
  require section.follows(history)
  claim section.outdated_in(language).has(number)
    == (still_states(history, section.last_edit, language, number)
      and not stands(history, section.last_edit, number))
}

// A reader who's told that a version is current finds every standing fact there, and no replaced
// one.
pub proof fn current_version_states_just_what_stands(
  section: Section,
  history: [Edit],
  language: Language,
  number: Int,
) {
  require section.follows(history) and section.is_current(language)
  claim still_states(history, section.last_edit, language, number)
    == stands(history, section.last_edit, number)
}

// Whether a version has had each of its credits since this revision, and still states all that it
// did then (rule 13).
pub spec fn Section.fits(self, history: [Edit], language: Language, revision: Int) -> Bool {
  every number: Int {
    (if credited_since(@facts, language, number) is some(since) { since <= revision })
      and if still_states(history, revision, language, number) {
        still_states(history, @last_edit, language, number)
      }
  }
}

// A text that fits states each fact that its version includes, and a translator is warned of all
// else that it states. If the version is current, it states just what stands.
pub proof fn restored_text_misleads_nobody(
  section: Section,
  history: [Edit],
  language: Language,
  revision: Int,
  number: Int,
) {
  require section.follows(history) and revision <= section.last_edit
  require section.fits(history, language, revision)

  spec is_stated = still_states(history, revision, language, number)
  claim if section.includes(language, number) { is_stated }
  claim if is_stated and not section.includes(language, number) {
    section.outdated_in(language).has(number) or section.withdrawn_from(language).has(number)
  }

  claim if section.is_current(language) { is_stated == stands(history, section.last_edit, number) }

  prove every later: Int {
    if has_taken_in(history, revision, language, later) {
      has_taken_in(history, section.last_edit, language, later)
    }
  } by {
    nothing_taken_in_is_lost(history, revision, section.last_edit, language, later)
  }
}

// Whether the section is what the first `last_edit` of these edits make it.
pub spec fn Section.follows(self, history: [Edit]) -> Bool {
  opaque

  @is_consistent()
    and 0 <= @last_edit <= history.size
    and @has_facts_of(history)
    and @has_credits_of(history)
    and @has_credit_dates_of(history)
    and @has_statements_of(history)
    and @has_links_of(history)
    and @has_nothing_replaced_in(history)
    and takes_in_only_past_facts(history, @last_edit)
    and replaces_only_earlier_facts(history, @last_edit)
}

spec fn Section.has_facts_of(self, history: [Edit]) -> Bool {
  every number: Int { @facts.has(number) == stands(history, @last_edit, number) }
}

spec fn Section.has_credits_of(self, history: [Edit]) -> Bool {
  every language: Language {
    every number: Int {
      if @facts.has(number) {
        has_taken_in(history, @last_edit, language, number)
          == (@includes(language, number) or @has_lost(language, number))
      }
    }
  }
}

spec fn Section.has_credit_dates_of(self, history: [Edit]) -> Bool {
  every language: Language {
    every number: Int {
      every until: Int {
        if credited_since(@facts, language, number) is some(since)
            and since <= until <= @last_edit {
          has_taken_in(history, until, language, number)
        }
      }
    }
  }
}

spec fn Section.has_statements_of(self, history: [Edit]) -> Bool {
  every language: Language {
    every number: Int {
      @statements.states(language, number) == still_states(history, @last_edit, language, number)
    }
  }
}

spec fn Section.has_links_of(self, history: [Edit]) -> Bool {
  every later: Int {
    every earlier: Int {
      if @statements.is_stated(later) and @statements.is_stated(earlier) {
        @statements.links(later, earlier) == replaces(history, later, earlier)
      }
    }
  }
}

spec fn Section.has_nothing_replaced_in(self, history: [Edit]) -> Bool {
  every later: Int {
    every earlier: Int {
      if later <= @last_edit and replaces(history, later, earlier) { not @facts.has(earlier) }
    }
  }
}

pub spec fn takes_in_only_past_facts(history: [Edit], last_edit: Int) -> Bool {
  every language: Language {
    every number: Int {
      every until: Int {
        if until <= last_edit and has_taken_in(history, until, language, number) {
          1 <= number <= until
        }
      }
    }
  }
}

pub spec fn replaces_only_earlier_facts(history: [Edit], last_edit: Int) -> Bool {
  every later: Int {
    every earlier: Int {
      if later <= last_edit
          and edit_at(history, later) is some(made)
          and made.change.names_as_replaced(earlier) {
        earlier < later
      }
    }
  }
}

proof fn nothing_taken_in_is_lost(
  history: [Edit],
  from: Int,
  until: Int,
  language: Language,
  number: Int,
) {
  require from <= until <= history.size
  claim if has_taken_in(history, from, language, number) {
    has_taken_in(history, until, language, number)
  }
}

proof fn edit_follows_history(was: Section, now: Section, new: Edit, history: [Edit]) {
  require was.follows(history)
    and now.results_from(was, new)
    and edit_at(history, now.last_edit) == new
  claim now.follows(history)

  edit_keeps_consistency(was, now, new)
  prove every number: Int {
    if was.facts.has(number) { was.statements.is_stated(number) }
  } by {
    prove was.includes(was.facts[number].origin, number)
  }

  prove every number: Int {
    if was.statements.is_stated(number) { 1 <= number <= was.last_edit }
  }

  prove every language: Language {
    every number: Int {
      has_taken_in(history, now.last_edit, language, number)
        == ((language == new.language and new.change.takes_in(now.last_edit, number))
          or has_taken_in(history, was.last_edit, language, number))
    }
  }

  prove now.has_facts_of(history)
  prove takes_in_only_past_facts(history, now.last_edit)
  prove replaces_only_earlier_facts(history, now.last_edit)
  prove every language: Language {
    every until: Int {
      if until <= was.last_edit { not has_taken_in(history, until, language, now.last_edit) }
    }
  } by {
    nothing_taken_in_is_lost(history, until, was.last_edit, language, now.last_edit)
  }

  prove now.has_credits_of(history)
  prove now.has_credit_dates_of(history)
  prove now.has_nothing_replaced_in(history)
  prove if new.change is :fact(fact) {
    every earlier: Int {
      if was.statements.is_stated(earlier) {
        was.statements.reaches(fact.replaces, earlier) == replaces(history, now.last_edit, earlier)
      }
    }
  }

  prove now.has_links_of(history) by { cases new.change }
  prove now.has_statements_of(history) by { cases new.change }
}
