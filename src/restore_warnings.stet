// What the author of a restore is warned of. It's all worked out from the history, so it's the same
// whichever release saved that.
part of state

// The standing facts that one version has copied from the texts that a restore undoes.
pub data Copied { language: Language, facts: List<Int> }
pub Copied is Json

// Whether `edits` is a section's stored history, and names no fact before it's written. That's true
// of each history that a section follows.
spec fn State.has_sound_history(
  self,
  pharmacy: Text,
  name: Text,
  edits: [Edit],
  until: Int,
) -> Bool {
  @has_history(pharmacy, name, edits)
    and until >= 1
    and takes_in_only_past_facts(edits, until)
    and replaces_only_earlier_facts(edits, until)
}

// Returns what was dropped by the edit that wrote this revision's text, in ascending order. Only
// its words could show whether the text still says those facts.
pub fn State.dropped_with_text(
  self,
  pharmacy: Str,
  name: Str,
  language: Language,
  revision: Int,
) -> List<Int> {
  claim every edits: List<Edit> {
    if @has_sound_history(pharmacy, name, edits, revision) {
      every number: Int {
        result.has(number) == drops(edits, written_at(edits, revision), language, number)
      }
    }
  }

  var written = revision
  while @restored_by(pharmacy, name, written) is some(earlier) {
    invariant written <= revision and (written >= 1 or revision < 1)
    invariant every edits: List<Edit> {
      if @has_history(pharmacy, name, edits) and revision >= 1 {
        written_at(edits, written) == written_at(edits, revision)
      }
    }

    if not (1 <= earlier < written) { panic("a restore names an earlier revision") }
    written = earlier
  }

  @dropped_by(pharmacy, name, language, written)
}

// Returns the facts that a version still stated before this revision, and no longer did after it.
// Those are the ones that the edit's new facts replace, directly or through a chain, and that the
// version had taken in and not yet corrected.
//
// It walks back through the history, and stops once those chains have run out. Only later edits
// take a fact in or replace it, so all that matters about a fact is known by the time it's reached.
fn State.dropped_by(
  self,
  pharmacy: Str,
  name: Str,
  language: Language,
  revision: Int,
) -> List<Int> {
  claim every edits: List<Edit> {
    if @has_sound_history(pharmacy, name, edits, revision) {
      every number: Int {
        result.has(number) == drops(edits, revision, language, number)
      }
    }
  }

  new_facts = @taken_in_by(pharmacy, name, language, revision)

  // The facts that are known to be on those chains, and that the walk hasn't reached yet.
  var pending = @replaced_by_any(pharmacy, name, new_facts)

  prove every edits: List<Edit> {
    if @has_sound_history(pharmacy, name, edits, revision) {
      every other: Int {
        has_taken_in(edits, revision, language, other)
          == (new_facts.has(other) or has_taken_in(edits, revision - 1, language, other))
      }
    }
  }

  prove every edits: List<Edit> {
    if @has_sound_history(pharmacy, name, edits, revision) {
      every earlier in 1..revision {
        new_facts.any(later => replaces(edits, later, earlier))
          == (pending.has(earlier)
            or any later in 1..revision { pending.has(later) and replaces(edits, later, earlier) })
      }
    }
  }

  // What the version had taken in and corrected before this edit, as far as the walk has found.
  var had_taken = Set<Int>(), had_corrected = Set<Int>()
  var dropped = List<Int>()
  for number in reverse 1..revision {
    invariant every edits: List<Edit> {
      if @has_history(pharmacy, name, edits) {
        every other: Int {
          has_taken_in(edits, revision - 1, language, other)
            == (had_taken.has(other) or has_taken_in(edits, number - 1, language, other))
        }
      }
    }

    invariant every edits: List<Edit> {
      if @has_sound_history(pharmacy, name, edits, revision) {
        every earlier in 1..number {
          has_corrected(edits, revision - 1, language, earlier)
            == (had_corrected.has(earlier) or any later in 1..number {
              (has_taken_in(edits, revision - 1, language, later) or had_corrected.has(later))
                and replaces(edits, later, earlier)
            })
        }
      }
    }

    invariant every edits: List<Edit> {
      if @has_sound_history(pharmacy, name, edits, revision) {
        every earlier in 1..number {
          has_corrected(edits, revision, language, earlier)
            == (has_corrected(edits, revision - 1, language, earlier)
              or pending.has(earlier)
              or any later in 1..number { pending.has(later) and replaces(edits, later, earlier) })
        }
      }
    }

    invariant every edits: List<Edit> {
      if @has_sound_history(pharmacy, name, edits, revision) {
        every other: Int {
          dropped.has(other) == (number <= other and drops(edits, revision, language, other))
        }
      }
    }

    if pending.is_empty() { break }

    had_taken.extend(@taken_in_by(pharmacy, name, language, number))
    is_on_chain = pending.swap_remove(number)
    if had_taken.has(number) or had_corrected.has(number) {
      // The chain ends here, since the version had already corrected all that this fact replaces.
      if is_on_chain and not had_corrected.has(number) { dropped.push(number) }
      had_corrected.extend(@replaced_by(pharmacy, name, number))
    } else if is_on_chain {
      // The version never had this fact, so it may still have stated what this one replaces.
      pending.extend(@replaced_by(pharmacy, name, number))
    }
  }

  dropped.reversed()
}

// Whether a revision is a later one of the restored version, and has a different text.
spec fn State.is_undone(
  self,
  pharmacy: Text,
  name: Text,
  revision: Int,
  from_revision: Int,
) -> Bool {
  revision > from_revision
    and @history.row((pharmacy, name, revision)) is some(later)
    and @history.row((pharmacy, name, from_revision)) is some(restored)
    and later.content.language == restored.content.language
    and later.content.text != restored.content.text
}

// Whether a version has a standing fact by a translation straight from an undone revision.
spec fn State.is_copy(
  self,
  pharmacy: Text,
  name: Text,
  section: Section,
  from_revision: Int,
  language: Language,
  number: Int,
) -> Bool {
  section.facts.get(number) is some(fact)
    and fact.translation_into(language) is some(revision)
    and @history.row((pharmacy, name, revision)) is some(saved)
    and saved.content.change is :translation(translation)
    and @is_undone(pharmacy, name, translation.source_revision, from_revision)
}

// Returns what each version has copied from the revisions that are undone by going back to this
// one.
pub fn State.copies_undone(
  self,
  pharmacy: Str,
  name: Str,
  section: Section,
  from_revision: Int,
) -> List<Copied> {
  claim every language: Language {
    every number: Int {
      result.any(version => version.language == language and version.facts.has(number))
        == @is_copy(pharmacy, name, section, from_revision, language, number)
    }
  }

  copied = per_language(language => @copies_in(pharmacy, name, section, from_revision, language))
  Language.all
    .map(language => Copied { language, facts: copied.at(language) })
    .filter(version => not version.facts.is_empty())
}

fn State.copies_in(
  self,
  pharmacy: Str,
  name: Str,
  section: Section,
  from_revision: Int,
  language: Language,
) -> List<Int> {
  claim every number: Int {
    result.has(number) == @is_copy(pharmacy, name, section, from_revision, language, number)
  }

  restored = @history.get((pharmacy, name, from_revision))?.content
    else panic("every edit is in the history")
  section.facts.keys().filter(number => {
    revision = section.facts[number].translation_into(language) else return false
    translation = @translation_at(pharmacy, name, revision)
    if translation.source_revision <= from_revision { return false }

    @history.read((pharmacy, name, translation.source_revision), source => {
      source.content.language == restored.language and source.content.text != restored.text
    }) else panic("every edit is in the history")
  })
}
