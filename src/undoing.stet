// What the author of a restore is warned of. It's all worked out from the history, so it's the same
// whichever release saved that.
part of state

// Returns what was dropped by the edit that wrote this revision's text, in ascending order. Only
// its words could show whether the text still says those facts.
pub fn State.dropped_with_text(
  self,
  pharmacy: Str,
  name: Str,
  language: Language,
  revision: Int,
) -> List<Int> {
  var written = revision
  while @restored_by(pharmacy, name, written) is some(earlier) { written = earlier }
  @dropped_by(pharmacy, name, language, written)
}

// Returns the revision whose text one edit put back, if it's a restore.
fn State.restored_by(self, pharmacy: Str, name: Str, revision: Int) -> Int? {
  @history.read((pharmacy, name, revision), saved => {
    if saved.content.change is :restore(restore) { some(restore.from_revision) } else { none }
  }) else panic("every edit is in the history")
}

// Returns the facts that a version still stated before this revision, and no longer did after it.
// It reads back only as far as the edit's chains of replacements lead, and not from the start.
fn State.dropped_by(
  self,
  pharmacy: Str,
  name: Str,
  language: Language,
  revision: Int,
) -> List<Int> {
  // These are replaced by what the edit took in, and haven't been looked at yet.
  var replaced = Set<Int>()
  for number in @taken_in_by(pharmacy, name, language, revision) {
    replaced.extend(@replaced_by(pharmacy, name, number))
  }

  // Only later edits take a fact in or replace it, so both are known by the time it's reached.
  var dropped = List<Int>(), taken = Set<Int>(), corrected = Set<Int>()
  for number in reverse 1..revision {
    if replaced.is_empty() { break }

    taken.extend(@taken_in_by(pharmacy, name, language, number))
    is_replaced = replaced.swap_remove(number)
    if taken.has(number) or corrected.has(number) {
      if is_replaced and not corrected.has(number) { dropped.push(number) }
      corrected.extend(@replaced_by(pharmacy, name, number))
    } else if is_replaced {
      replaced.extend(@replaced_by(pharmacy, name, number))
    }
  }

  dropped.reversed()
}

// Returns the standing facts that each version has by a translation straight from a revision which
// is undone by going back to this one.
pub fn State.copies_undone(
  self,
  pharmacy: Str,
  name: Str,
  section: Section,
  from_revision: Int,
) -> List<Reopened> {
  restored = @history.get((pharmacy, name, from_revision))?.content
    else panic("every edit is in the history")
  Language.all.filter_map(language => {
    facts = section.facts.keys().filter(number => {
      section.facts[number].translation_into(language) is some(revision)
        and @has_read_undone(pharmacy, name, revision, from_revision, restored)
    })

    if facts.is_empty() { none } else { Reopened { language, facts } }
  })
}

// Whether one translation was made from a later revision of the restored version, with another
// text.
fn State.has_read_undone(
  self,
  pharmacy: Str,
  name: Str,
  revision: Int,
  from_revision: Int,
  restored: Edit,
) -> Bool {
  change = @history.read((pharmacy, name, revision), saved => saved.content.change)
  some(:translation(translation)) = change else panic("each credit's edit is in the history")
  if translation.source_revision <= from_revision { return false }

  @history.read((pharmacy, name, translation.source_revision), source => {
    source.content.language == restored.language and source.content.text != restored.text
  }) else panic("every edit is in the history")
}
