// Which facts a version may be trusted with, given every edit and every withdrawal that a section
// has had, and the proof that it includes just those. None of this runs.
//
// Withdrawal n is `withdrawals[n - 1]`, and only the first `count` of them have been made.
part of sections

pub spec fn withdrawal_at(withdrawals: [Withdrawal], number: Int) -> Withdrawal? {
  if 1 <= number <= withdrawals.size { withdrawals[number - 1] } else { none }
}

// The last revision that wrote a fact in this language or translated it into it, or else 0.
spec fn last_taken_in(history: [Edit], until: Int, language: Language, number: Int) -> Int {
  claim 0 <= result <= max(until, 0)

  if until <= 0 { return 0 }
  latest = edit_at(history, until) else return 0
  if latest.language == language and latest.change.takes_in(until, number) { return until }
  last_taken_in(history, until - 1, language, number)
}

// Whether someone has withdrawn a fact from this language, at or after this revision.
spec fn was_withdrawn(
  withdrawals: [Withdrawal],
  count: Int,
  language: Language,
  revision: Int,
  number: Int,
) -> Bool {
  if count <= 0 { return false }
  latest = withdrawal_at(withdrawals, count) else return false
  (latest.language == language and latest.facts.has(number) and revision <= latest.base)
    or was_withdrawn(withdrawals, count - 1, language, revision, number)
}

// The revision by which the text that a translator read had a fact.
spec fn copied_from(history: [Edit], revision: Int, translation: Translation, number: Int) -> Int {
  last_taken_in(history, min(translation.source_revision, revision - 1), translation.source, number)
}

// Whether this revision wrote a fact, or had it from the original through translations of which
// none has been withdrawn for it.
spec fn is_sound(
  history: [Edit],
  withdrawals: [Withdrawal],
  count: Int,
  revision: Int,
  number: Int,
) -> Bool {
  decreases revision

  made = edit_at(history, revision) else return false
  :translation(translation) = made.change else return made.change is :fact(_) and revision == number
  not was_withdrawn(withdrawals, count, made.language, revision, number)
    and is_sound(
      history,
      withdrawals,
      count,
      copied_from(history, revision, translation, number),
      number,
    )
}

// A version includes a standing fact just if that's how it last took it in (rules 4 and 12).
pub proof fn credit_is_exact(
  section: Section,
  history: [Edit],
  withdrawals: [Withdrawal],
  language: Language,
  number: Int,
) {
  require section.traces(history, withdrawals) and section.facts.has(number)
  claim (not section.lacking(language).has(number)) == is_sound(
    history,
    withdrawals,
    section.last_withdrawal,
    last_taken_in(history, section.last_edit, language, number),
    number,
  )
}

// Whether the section's credits are what its edits and its withdrawals make them.
pub spec fn Section.traces(self, history: [Edit], withdrawals: [Withdrawal]) -> Bool {
  opaque

  0 <= @last_edit <= history.size
    and 0 <= @last_withdrawal <= withdrawals.size
    and @includes_what_is_sound(history, withdrawals)
    and @has_dates_of(history)
    and @has_lineage_of(history)
    and @is_later_than(withdrawals)
}

spec fn Section.includes_what_is_sound(self, history: [Edit], withdrawals: [Withdrawal]) -> Bool {
  every language: Language {
    every number: Int {
      if @facts.has(number) {
        @includes(language, number) == is_sound(
          history,
          withdrawals,
          @last_withdrawal,
          last_taken_in(history, @last_edit, language, number),
          number,
        )
      }
    }
  }
}

spec fn Section.has_dates_of(self, history: [Edit]) -> Bool {
  every language: Language {
    every number: Int {
      if credited_since(@facts, language, number) is some(since) {
        since == last_taken_in(history, @last_edit, language, number)
          and since <= @revision(language)
      }
    }
  }
}

spec fn Section.has_lineage_of(self, history: [Edit]) -> Bool {
  every language: Language {
    every number: Int {
      if credited_since(@facts, language, number) is some(since) {
        @has_link(history, language, number, since)
      }
    }
  }
}

// A credit comes from the original, or from a translation whose source has had the fact ever since.
spec fn Section.has_link(
  self,
  history: [Edit],
  language: Language,
  number: Int,
  since: Int,
) -> Bool {
  made = edit_at(history, since) else return false
  if language == @facts[number].origin { return made.change is :fact(_) }
  made.language == language
    and made.change is :translation(translation)
    and credited_since(@facts, translation.source, number)
      == copied_from(history, since, translation, number)
}

spec fn Section.is_later_than(self, withdrawals: [Withdrawal]) -> Bool {
  (every language: Language { @revision(language) <= @last_edit }) and every language: Language {
    every revision: Int {
      every number: Int {
        if was_withdrawn(withdrawals, @last_withdrawal, language, revision, number) {
          revision <= @last_edit
        }
      }
    }
  }
}

proof fn nothing_is_taken_in_between(
  history: [Edit],
  from: Int,
  until: Int,
  language: Language,
  number: Int,
) {
  require last_taken_in(history, until, language, number) <= from <= until <= history.size
  claim last_taken_in(history, from, language, number)
    == last_taken_in(history, until, language, number)
}

proof fn nothing_is_taken_in_early(
  history: [Edit],
  withdrawals: [Withdrawal],
  count: Int,
  revision: Int,
  number: Int,
) {
  decreases revision
  claim if is_sound(history, withdrawals, count, revision, number) { number <= revision }

  if edit_at(history, revision)?.change is some(:translation(translation)) {
    nothing_is_taken_in_early(
      history,
      withdrawals,
      count,
      copied_from(history, revision, translation, number),
      number,
    )
  }
}

pub proof fn edit_keeps_lineage(
  was: Section,
  now: Section,
  new: Edit,
  history: [Edit],
  withdrawals: [Withdrawal],
) {
  require was.traces(history, withdrawals)
    and now.is_credited_for(was, new)
    and edit_at(history, now.last_edit) == new
  claim now.traces(history, withdrawals)

  (latest, count) = (now.last_edit, now.last_withdrawal)
  prove every language: Language {
    every number: Int {
      last_taken_in(history, latest, language, number)
        == if language == new.language and new.change.takes_in(latest, number) {
          latest
        } else {
          last_taken_in(history, was.last_edit, language, number)
        }
    }
  }

  prove every language: Language {
    not is_sound(
      history,
      withdrawals,
      count,
      last_taken_in(history, was.last_edit, language, latest),
      latest,
    )
  } by {
    nothing_is_taken_in_early(
      history,
      withdrawals,
      count,
      last_taken_in(history, was.last_edit, language, latest),
      latest,
    )
  }

  if new.change is :translation(translation) {
    prove every number in translation.facts {
      credited_since(was.facts, translation.source, number)
        == copied_from(history, latest, translation, number)
    } by {
      nothing_is_taken_in_between(
        history,
        min(translation.source_revision, was.last_edit),
        was.last_edit,
        translation.source,
        number,
      )
    }
  }

  prove now.includes_what_is_sound(history, withdrawals)
  prove now.has_dates_of(history)
  prove now.has_lineage_of(history)
}

// Whether each of these translations is in the history, and was made from that language.
pub spec fn has_provenance(history: [Edit], provenance: Provenance) -> Bool {
  every revision, source in provenance {
    if revision >= 1 {
      edit_at(history, revision) is some(made)
        and made.change is :translation(translation)
        and translation.source == source
    }
  }
}

// Whether an accepted withdrawal made this of `was`.
pub spec fn Section.is_reopened_by(
  self,
  was: Section,
  new: Withdrawal,
  provenance: Provenance,
  reopened: [Reopened],
) -> Bool {
  opaque

  @last_edit == was.last_edit
    and @versions == was.versions
    and @last_withdrawal == was.last_withdrawal + 1
    and was.may_lose(new)
    and was.is_covered_by(provenance, new.facts)
    and was.reopens(new, provenance, reopened)
    and has_reopened(@facts, was.facts, reopened, @last_withdrawal)
    and every history: List<Edit> {
      if was.follows(history) { @follows(history) }
    }
}

// Whether `provenance` has each translation by which a version has one of these facts.
pub spec fn Section.is_covered_by(self, provenance: Provenance, facts: [Int]) -> Bool {
  every number in facts {
    every language: Language {
      if credited_since(@facts, language, number) is some(since)
          and language != @facts[number].origin {
        provenance.has(since)
      }
    }
  }
}

proof fn nothing_becomes_sound(
  history: [Edit],
  withdrawals: [Withdrawal],
  count: Int,
  revision: Int,
  number: Int,
) {
  require 1 <= count <= withdrawals.size
  decreases revision
  claim if is_sound(history, withdrawals, count, revision, number) {
    is_sound(history, withdrawals, count - 1, revision, number)
  }

  if edit_at(history, revision)?.change is some(:translation(translation)) {
    nothing_becomes_sound(
      history,
      withdrawals,
      count,
      copied_from(history, revision, translation, number),
      number,
    )
  }
}

// This goes back along a fact's translations, one source at a time.
proof fn just_the_copies_turn_unsound(
  was: Section,
  new: Withdrawal,
  provenance: Provenance,
  reopened: [Reopened],
  history: [Edit],
  withdrawals: [Withdrawal],
  language: Language,
  number: Int,
  since: Int,
) {
  require was.traces(history, withdrawals) and has_provenance(history, provenance)
  require was.may_lose(new)
    and was.is_covered_by(provenance, new.facts)
    and was.reopens(new, provenance, reopened)
  require withdrawal_at(withdrawals, was.last_withdrawal + 1) == new
  require credited_since(was.facts, language, number) == since
  decreases since
  claim is_sound(history, withdrawals, was.last_withdrawal + 1, since, number)
    == not is_reopened(reopened, language, number)

  prove was.has_link(history, language, number, since)
  prove is_sound(history, withdrawals, was.last_withdrawal, since, number)

  if edit_at(history, since)?.change is some(:translation(translation)) {
    just_the_copies_turn_unsound(
      was,
      new,
      provenance,
      reopened,
      history,
      withdrawals,
      translation.source,
      number,
      copied_from(history, since, translation, number),
    )
  }
}

pub proof fn withdrawal_keeps_lineage(
  was: Section,
  now: Section,
  new: Withdrawal,
  provenance: Provenance,
  reopened: [Reopened],
  history: [Edit],
  withdrawals: [Withdrawal],
) {
  require was.traces(history, withdrawals) and has_provenance(history, provenance)
  require now.is_reopened_by(was, new, provenance, reopened)
  require withdrawal_at(withdrawals, now.last_withdrawal) == new
  claim now.traces(history, withdrawals)

  count = now.last_withdrawal
  prove every language: Language {
    every number: Int {
      credited_since(now.facts, language, number)
        == if is_reopened(reopened, language, number) {
          none
        } else {
          credited_since(was.facts, language, number)
        }
    }
  }

  prove every language: Language {
    every number: Int {
      if now.facts.has(number) {
        now.includes(language, number) == is_sound(
          history,
          withdrawals,
          count,
          last_taken_in(history, now.last_edit, language, number),
          number,
        )
      }
    }
  } by {
    taken = last_taken_in(history, now.last_edit, language, number)
    nothing_becomes_sound(history, withdrawals, count, taken, number)
    if was.includes(language, number) {
      just_the_copies_turn_unsound(
        was, new, provenance, reopened, history, withdrawals, language, number, taken,
      )
    }
  }

  prove now.has_dates_of(history)
  prove every language: Language {
    every number: Int {
      if credited_since(now.facts, language, number) is some(since) {
        now.has_link(history, language, number, since)
      }
    }
  } by {
    prove credited_since(was.facts, language, number) is some(since)
      and was.has_link(history, language, number, since)
  }
}
