// What ties each stored section to its stored edits and withdrawals, and why saving another keeps
// that true. None of this runs.
part of state

// Whether `edits` has each edit that's on record for a section, in its place.
spec fn State.has_history(self, pharmacy: Text, name: Text, edits: [Edit]) -> Bool {
  every revision: Int {
    if revision >= 1 and @history.row((pharmacy, name, revision)) is some(saved) {
      edit_at(edits, revision) == saved.content
    }
  }
}

// Whether `withdrawals` has each withdrawal that's on record for a section, in its place.
spec fn State.has_withdrawals(self, pharmacy: Text, name: Text, withdrawals: [Withdrawal]) -> Bool {
  every number: Int {
    if number >= 1 and @withdrawals.row((pharmacy, name, number)) is some(saved) {
      withdrawal_at(withdrawals, number) == saved.content
    }
  }
}

// Whether each of these translations is on record, and was made from that language.
spec fn State.has_provenance(self, pharmacy: Text, name: Text, provenance: Provenance) -> Bool {
  every revision, source in provenance {
    @history.row((pharmacy, name, revision)) is some(saved)
      and saved.content.change is :translation(translation)
      and translation.source == source
  }
}

// Every section is what its stored edits and withdrawals make it, so all that history.stet and
// lineage.stet prove is true of it.
spec fn State.is_valid(self) -> Bool {
  opaque

  every pharmacy: Text {
    every name: Text { @is_valid_at(pharmacy, name) }
  }
}

spec fn State.is_valid_at(self, pharmacy: Text, name: Text) -> Bool {
  every edits: List<Edit> {
    if @sections.row((pharmacy, name)) is some(section) and @has_history(pharmacy, name, edits) {
      section.follows(edits)
        and not section.facts.is_empty()
        and every withdrawals: List<Withdrawal> {
          if @has_withdrawals(pharmacy, name, withdrawals) { section.traces(edits, withdrawals) }
        }
    }
  }
}

// Whether `before` is the same, but for one section and for edits and withdrawals that were added.
spec fn State.extends(self, before: State, pharmacy: Text, name: Text) -> Bool {
  @sections.differs_only_at(before.sections, (pharmacy, name))
    and (every key: (Text, Text, Int) {
      if before.history.row(key) is some(saved) { identical(@history.row(key), some(saved)) }
    })
    and every key: (Text, Text, Int) {
      if before.withdrawals.row(key) is some(saved) {
        identical(@withdrawals.row(key), some(saved))
      }
    }
}

proof fn other_sections_stay_valid(before: State, after: State, pharmacy: Text, name: Text) {
  require after.extends(before, pharmacy, name)
  claim if before.is_valid() and after.is_valid_at(pharmacy, name) { after.is_valid() }
}

proof fn edit_keeps_validity(before: State, after: State, pharmacy: Text, name: Text) {
  require after.extends(before, pharmacy, name)
  require after.sections.row((pharmacy, name)) is some(now)
    and after.history.row((pharmacy, name, now.last_edit)) is some(saved)
    and now.continues(before.sections.row((pharmacy, name)) else Section(), saved.content)
    and now.is_credited_for(before.sections.row((pharmacy, name)) else Section(), saved.content)
  claim if before.is_valid() { after.is_valid() }

  was = before.sections.row((pharmacy, name)) else Section()
  now = after.sections.row((pharmacy, name)) else return
  saved = after.history.row((pharmacy, name, now.last_edit)) else return
  prove every edits: List<Edit> {
    if before.is_valid() and after.has_history(pharmacy, name, edits) {
      was.follows(edits) and edit_at(edits, now.last_edit) == saved.content
    }
  }

  prove every edits: List<Edit> {
    every withdrawals: List<Withdrawal> {
      if before.is_valid()
          and after.has_history(pharmacy, name, edits)
          and after.has_withdrawals(pharmacy, name, withdrawals) {
        now.traces(edits, withdrawals)
      }
    }
  } by {
    prove before.has_history(pharmacy, name, edits)
      and before.has_withdrawals(pharmacy, name, withdrawals)
      and before.is_valid_at(pharmacy, name)
    sections.edit_keeps_lineage(was, now, saved.content, edits, withdrawals)
  }

  prove if before.is_valid() { after.is_valid_at(pharmacy, name) }
  other_sections_stay_valid(before, after, pharmacy, name)
}

proof fn withdrawal_keeps_validity(
  before: State,
  after: State,
  pharmacy: Text,
  name: Text,
  provenance: Provenance,
) {
  require after.extends(before, pharmacy, name)
    and before.has_provenance(pharmacy, name, provenance)
  require before.sections.row((pharmacy, name)) is some(was)
    and after.sections.row((pharmacy, name)) is some(now)
    and after.withdrawals.row((pharmacy, name, now.last_withdrawal)) is some(saved)
    and now.is_reopened_by(was, saved.content, provenance, saved.reopened)

  claim if before.is_valid() { after.is_valid() }

  was = before.sections.row((pharmacy, name)) else return
  now = after.sections.row((pharmacy, name)) else return
  saved = after.withdrawals.row((pharmacy, name, now.last_withdrawal)) else return
  prove not now.facts.is_empty()
  prove every edits: List<Edit> {
    if after.has_history(pharmacy, name, edits) { before.has_history(pharmacy, name, edits) }
  }

  prove every edits: List<Edit> {
    every withdrawals: List<Withdrawal> {
      if before.is_valid()
          and after.has_history(pharmacy, name, edits)
          and after.has_withdrawals(pharmacy, name, withdrawals) {
        now.traces(edits, withdrawals)
      }
    }
  } by {
    prove before.has_withdrawals(pharmacy, name, withdrawals) and before.is_valid_at(pharmacy, name)
    sections.withdrawal_keeps_lineage(
      was, now, saved.content, provenance, saved.reopened, edits, withdrawals,
    )
  }

  other_sections_stay_valid(before, after, pharmacy, name)
}

pub proof fn new_state_is_valid() { claim State {}.is_valid() }
