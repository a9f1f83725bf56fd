// Which of a version's earlier texts can be put back. A restore changes no credit and nothing that
// a version still states, so the text has to fit those as they are now.
part of state

// Whether this revision of a stored section's version had every standing fact that the version
// includes, and stated none that it has since dropped.
pub fn State.can_restore(
  self,
  pharmacy: Str,
  name: Str,
  section: Section,
  language: Language,
  revision: Int,
) -> Bool {
  claim every edits: List<Edit> {
    if @has_history(pharmacy, name, edits)
        and section.follows(edits)
        and 1 <= revision <= section.last_edit {
      result == section.fits(edits, language, revision)
    }
  }

  if section.has_gained_since(language, revision) { return false }

  // This is for speed. Most restores undo only wording, and needn't read the history from its
  // start.
  if not @takes_in_between(pharmacy, name, language, revision, section.last_edit) { return true }

  @stated_at(pharmacy, name, language, revision)
    .all(number => section.statements.states(language, number))
}

// Whether a version took in any fact after revision `from`, and by `until`.
fn State.takes_in_between(
  self,
  pharmacy: Str,
  name: Str,
  language: Language,
  from: Int,
  until: Int,
) -> Bool {
  claim every edits: List<Edit> {
    if not result and @has_history(pharmacy, name, edits) and 0 <= from <= until {
      every number: Int {
        has_taken_in(edits, until, language, number) == has_taken_in(edits, from, language, number)
      }
    }
  }

  for revision in from + 1..until + 1 {
    if not @taken_in_by(pharmacy, name, language, revision).is_empty() { return true }
  }

  false
}

// Returns the facts that a version still stated at this revision, which only the history has.
fn State.stated_at(self, pharmacy: Str, name: Str, language: Language, until: Int) -> List<Int> {
  claim every edits: List<Edit> {
    if @has_history(pharmacy, name, edits) and takes_in_only_past_facts(edits, until) {
      every number: Int {
        result.has(number) == still_states(edits, until, language, number)
      }
    }
  }

  var taken = Set<Int>()
  for revision in 1..until + 1 {
    invariant every edits: List<Edit> {
      if @has_history(pharmacy, name, edits) {
        every number: Int {
          taken.has(number) == has_taken_in(edits, revision - 1, language, number)
        }
      }
    }

    taken.extend(@taken_in_by(pharmacy, name, language, revision))
  }

  // A fact replaces only earlier ones, so one pass from the latest follows every chain.
  var stated = List<Int>(), corrected = Set<Int>()
  for number in reverse 1..until + 1 {
    // What's corrected is either known to be, or is replaced by a known fact that's still to come.
    invariant every edits: List<Edit> {
      if @has_history(pharmacy, name, edits) and takes_in_only_past_facts(edits, until) {
        every earlier in 1..number {
          has_corrected(edits, until, language, earlier)
            == (corrected.has(earlier) or any later in 1..number {
              (taken.has(later) or corrected.has(later)) and replaces(edits, later, earlier)
            })
        }
      }
    }

    invariant every edits: List<Edit> {
      if @has_history(pharmacy, name, edits) and takes_in_only_past_facts(edits, until) {
        every other: Int {
          stated.has(other)
            == (number <= other <= until and still_states(edits, until, language, other))
        }
      }
    }

    if not corrected.has(number) {
      if not taken.has(number) { continue }
      stated.push(number)
    }

    corrected.extend(@replaced_by(pharmacy, name, number))
  }

  stated
}
