// What the author of a restore is warned of. It's all worked out from the history, so it's the same
// whichever release saved that.
part of state

// Whether `edits` is a section's stored history, and names no fact before it's written. That's true
// of each history that a section follows.
spec fn State.has_sound_history(
  self,
  pharmacy: Text,
  name: Text,
  edits: [Edit],
  until: Int,
) -> Bool {
  @has_history(pharmacy, name, edits)
    and until >= 1
    and takes_in_only_past_facts(edits, until)
    and replaces_only_earlier_facts(edits, until)
}

// Returns what was dropped by the edit that wrote this revision's text, in ascending order. Only
// its words could show whether the text still says those facts.
pub fn State.dropped_with_text(
  self,
  pharmacy: Str,
  name: Str,
  language: Language,
  revision: Int,
) -> List<Int> {
  claim every edits: List<Edit> {
    if @has_sound_history(pharmacy, name, edits, revision) {
      every number: Int {
        result.has(number) == drops(edits, written_at(edits, revision), language, number)
      }
    }
  }

  var written = revision
  while @restored_by(pharmacy, name, written) is some(earlier) {
    invariant written <= revision and (written >= 1 or revision < 1)
    invariant every edits: List<Edit> {
      if @has_history(pharmacy, name, edits) and revision >= 1 {
        written_at(edits, written) == written_at(edits, revision)
      }
    }

    if not (1 <= earlier < written) { panic("a restore names an earlier revision") }
    written = earlier
  }

  @dropped_by(pharmacy, name, language, written)
}

// Returns the facts that a version still stated before this revision, and no longer did after it.
// It reads back only as far as the edit's chains of replacements lead, and not from the start.
fn State.dropped_by(
  self,
  pharmacy: Str,
  name: Str,
  language: Language,
  revision: Int,
) -> List<Int> {
  claim every edits: List<Edit> {
    if @has_sound_history(pharmacy, name, edits, revision) {
      every number: Int {
        result.has(number) == drops(edits, revision, language, number)
      }
    }
  }

  // These are replaced by what the edit took in, and haven't been looked at yet.
  var replaced = Set<Int>()
  new_facts = @taken_in_by(pharmacy, name, language, revision)
  for done, number in new_facts {
    invariant every edits: List<Edit> {
      if @has_history(pharmacy, name, edits) and new_facts.all(fact => fact >= 1) {
        every earlier: Int {
          replaced.has(earlier) == any later in new_facts[..done] {
            edit_at(edits, later) is some(made) and made.change.names_as_replaced(earlier)
          }
        }
      }
    }

    replaced.extend(@replaced_by(pharmacy, name, number))
  }

  prove every edits: List<Edit> {
    if @has_sound_history(pharmacy, name, edits, revision) {
      every other: Int {
        has_taken_in(edits, revision, language, other)
          == (new_facts.has(other) or has_taken_in(edits, revision - 1, language, other))
      }
    }
  }

  prove every edits: List<Edit> {
    if @has_sound_history(pharmacy, name, edits, revision) {
      every earlier in 1..revision {
        new_facts.any(later => replaces(edits, later, earlier))
          == (replaced.has(earlier)
            or any later in 1..revision { replaced.has(later) and replaces(edits, later, earlier) })
      }
    }
  }

  // Only later edits take a fact in or replace it, so both are known by the time it's reached.
  var dropped = List<Int>(), taken = Set<Int>(), corrected = Set<Int>()
  for number in reverse 1..revision {
    invariant every edits: List<Edit> {
      if @has_history(pharmacy, name, edits) {
        every other: Int {
          has_taken_in(edits, revision - 1, language, other)
            == (taken.has(other) or has_taken_in(edits, number - 1, language, other))
        }
      }
    }

    invariant every edits: List<Edit> {
      if @has_sound_history(pharmacy, name, edits, revision) {
        every earlier in 1..number {
          has_corrected(edits, revision - 1, language, earlier)
            == (corrected.has(earlier) or any later in 1..number {
              (has_taken_in(edits, revision - 1, language, later) or corrected.has(later))
                and replaces(edits, later, earlier)
            })
        }
      }
    }

    invariant every edits: List<Edit> {
      if @has_sound_history(pharmacy, name, edits, revision) {
        every earlier in 1..number {
          has_corrected(edits, revision, language, earlier)
            == (has_corrected(edits, revision - 1, language, earlier)
              or replaced.has(earlier)
              or any later in 1..number { replaced.has(later) and replaces(edits, later, earlier) })
        }
      }
    }

    invariant every edits: List<Edit> {
      if @has_sound_history(pharmacy, name, edits, revision) {
        every other: Int {
          dropped.has(other) == (number <= other and drops(edits, revision, language, other))
        }
      }
    }

    if replaced.is_empty() { break }

    taken.extend(@taken_in_by(pharmacy, name, language, number))
    is_replaced = replaced.swap_remove(number)
    if taken.has(number) or corrected.has(number) {
      if is_replaced and not corrected.has(number) { dropped.push(number) }
      corrected.extend(@replaced_by(pharmacy, name, number))
    } else if is_replaced {
      replaced.extend(@replaced_by(pharmacy, name, number))
    }
  }

  dropped.reversed()
}

// Whether a revision is a later one of the restored version, and has a different text.
spec fn State.is_undone(
  self,
  pharmacy: Text,
  name: Text,
  revision: Int,
  from_revision: Int,
) -> Bool {
  revision > from_revision
    and @history.row((pharmacy, name, revision)) is some(later)
    and @history.row((pharmacy, name, from_revision)) is some(restored)
    and later.content.language == restored.content.language
    and later.content.text != restored.content.text
}

// Whether a version has a standing fact by a translation straight from an undone revision.
spec fn State.is_copy(
  self,
  pharmacy: Text,
  name: Text,
  section: Section,
  from_revision: Int,
  language: Language,
  number: Int,
) -> Bool {
  section.facts.get(number) is some(fact)
    and fact.translation_into(language) is some(revision)
    and @history.row((pharmacy, name, revision)) is some(saved)
    and saved.content.change is :translation(translation)
    and @is_undone(pharmacy, name, translation.source_revision, from_revision)
}

// Returns what each version has copied from the revisions that are undone by going back to this
// one.
pub fn State.copies_undone(
  self,
  pharmacy: Str,
  name: Str,
  section: Section,
  from_revision: Int,
) -> List<Reopened> {
  claim every language: Language {
    every number: Int {
      is_reopened(result, language, number)
        == @is_copy(pharmacy, name, section, from_revision, language, number)
    }
  }

  copied = per_language(language => @copies_in(pharmacy, name, section, from_revision, language))
  Language.all
    .map(language => Reopened { language, facts: copied.at(language) })
    .filter(version => not version.facts.is_empty())
}

fn State.copies_in(
  self,
  pharmacy: Str,
  name: Str,
  section: Section,
  from_revision: Int,
  language: Language,
) -> List<Int> {
  claim every number: Int {
    result.has(number) == @is_copy(pharmacy, name, section, from_revision, language, number)
  }

  restored = @history.get((pharmacy, name, from_revision))?.content
    else panic("every edit is in the history")
  section.facts.keys().filter(number => {
    revision = section.facts[number].translation_into(language) else return false
    translation = @translation_at(pharmacy, name, revision)
    if translation.source_revision <= from_revision { return false }

    @history.read((pharmacy, name, translation.source_revision), source => {
      source.content.language == restored.language and source.content.text != restored.text
    }) else panic("every edit is in the history")
  })
}
