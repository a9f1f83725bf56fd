// Small questions about a section's stored edits, which are answered without copying a text. Each
// panics if an edit that it needs isn't there.
part of state

// Returns the facts that one edit wrote in this language, or translated into it.
fn State.taken_in_by(
  self,
  pharmacy: Str,
  name: Str,
  language: Language,
  revision: Int,
) -> List<Int> {
  claim @history.row((pharmacy, name, revision)) is some(saved) and every number: Int {
    result.has(number)
      == (saved.content.language == language and saved.content.change.takes_in(revision, number))
  }

  @history.read((pharmacy, name, revision), saved => {
    if saved.content.language != language { return List<Int>() }
    match saved.content.change {
      :fact(_) => [revision]
      :wording | :restore(_) => []
      :translation(translation) => translation.facts
    }
  }) else panic("every edit is in the history")
}

// Returns the facts that one edit names as replaced.
fn State.replaced_by(self, pharmacy: Str, name: Str, revision: Int) -> List<Int> {
  claim @history.row((pharmacy, name, revision)) is some(saved) and every number: Int {
    result.has(number) == saved.content.change.names_as_replaced(number)
  }

  @history.read((pharmacy, name, revision), saved => {
    if saved.content.change is :fact(fact) { fact.replaces } else { List<Int>() }
  }) else panic("every edit is in the history")
}

// Returns the facts that any of these edits names as replaced.
fn State.replaced_by_any(self, pharmacy: Str, name: Str, revisions: [Int]) -> Set<Int> {
  claim every edits: List<Edit> {
    if @has_history(pharmacy, name, edits) and revisions.all(revision => revision >= 1) {
      every earlier: Int {
        result.has(earlier) == any later in revisions {
          edit_at(edits, later) is some(made) and made.change.names_as_replaced(earlier)
        }
      }
    }
  }

  var replaced = Set<Int>()
  for revision in revisions { replaced.extend(@replaced_by(pharmacy, name, revision)) }

  replaced
}

// Returns the revision whose text one edit put back, if it's a restore.
fn State.restored_by(self, pharmacy: Str, name: Str, revision: Int) -> Int? {
  claim @history.row((pharmacy, name, revision)) is some(saved)
    and result
      == if saved.content.change is :restore(restore) { some(restore.from_revision) } else { none }

  @history.read((pharmacy, name, revision), saved => {
    if saved.content.change is :restore(restore) { some(restore.from_revision) } else { none }
  }) else panic("every edit is in the history")
}

// Returns the translation by which a version is credited with a fact, given its revision.
fn State.translation_at(self, pharmacy: Str, name: Str, revision: Int) -> Translation {
  claim @history.row((pharmacy, name, revision)) is some(saved)
    and saved.content.change == :translation(result)

  change = @history.read((pharmacy, name, revision), saved => saved.content.change)
  some(:translation(translation)) = change else panic("each credit's edit is in the history")
  translation
}

// Finds where each version of a stored section last took these facts from. Every release has kept
// that in the history, so older data needs no upgrade.
pub fn State.provenance(
  self,
  pharmacy: Str,
  name: Str,
  section: Section,
  facts: [Int],
) -> Provenance {
  claim section.is_covered_by(result, facts)
  claim @has_provenance(pharmacy, name, result)

  var provenance = Provenance()
  for revision in section.translations_of(facts) {
    provenance[revision] = @translation_at(pharmacy, name, revision).source
  }

  provenance
}
