// Which of a version's earlier texts can be put back. A restore changes no credit and nothing that
// a version still states, so the text has to fit those as they are now.
part of state

// Whether this revision of a stored section's version had every standing fact that the version
// includes, and stated none that it has since dropped.
pub fn State.can_restore(
  self,
  pharmacy: Str,
  name: Str,
  section: Section,
  language: Language,
  revision: Int,
) -> Bool {
  if section.has_gained_since(language, revision) { return false }

  // This is for speed. Most restores undo only wording, and needn't read the history from its
  // start.
  if not @takes_in_between(pharmacy, name, language, revision, section.last_edit) { return true }

  @stated_at(pharmacy, name, language, revision)
    .all(number => section.statements.states(language, number))
}

// Whether a version took in any fact after revision `from`, and by `until`.
fn State.takes_in_between(
  self,
  pharmacy: Str,
  name: Str,
  language: Language,
  from: Int,
  until: Int,
) -> Bool {
  for revision in from + 1..until + 1 {
    if not @taken_in_by(pharmacy, name, language, revision).is_empty() { return true }
  }

  false
}

// Returns the facts that a version still stated at this revision, which only the history has.
fn State.stated_at(self, pharmacy: Str, name: Str, language: Language, until: Int) -> List<Int> {
  var taken = Set<Int>()
  for revision in 1..until + 1 {
    taken.extend(@taken_in_by(pharmacy, name, language, revision))
  }

  // A fact replaces only earlier ones, so one pass from the latest follows every chain.
  var stated = List<Int>(), corrected = Set<Int>()
  for number in reverse 1..until + 1 {
    if not corrected.has(number) {
      if not taken.has(number) { continue }
      stated.push(number)
    }

    corrected.extend(@replaced_by(pharmacy, name, number))
  }

  stated
}

// Returns the facts that one edit wrote in this language, or translated into it.
fn State.taken_in_by(
  self,
  pharmacy: Str,
  name: Str,
  language: Language,
  revision: Int,
) -> List<Int> {
  @history.read((pharmacy, name, revision), saved => {
    if saved.content.language != language { return List<Int>() }
    match saved.content.change {
      :fact(_) => [revision]
      :wording | :restore(_) => []
      :translation(translation) => translation.facts
    }
  }) else panic("every edit is in the history")
}

// Returns the facts that one edit names as replaced.
fn State.replaced_by(self, pharmacy: Str, name: Str, revision: Int) -> List<Int> {
  @history.read((pharmacy, name, revision), saved => {
    if saved.content.change is :fact(fact) { fact.replaces } else { List<Int>() }
  }) else panic("every edit is in the history")
}
