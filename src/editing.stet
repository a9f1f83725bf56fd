// The routes that change a section.
import error
import json { Json }
import server/http { Created, Reply, Request, Response, SignedIn }
import server/verbs { Verbs }
import ./access { Rights }
import ./audit
import ./languages { Language }
import ./refusals { Refusal }
import ./sections { Edit, NewFact, Reopened, Restore, Section, Translation, Withdrawal }
import ./state { database, SavedEdit, SavedReconciliation, SavedWithdrawal, State }
import ./texts { NewLine, NewProse, SectionName }

pub fn add_routes(edit router: http.Router<Text>) {
  // The longest text takes 120 KB if JSON escapes every character.
  router.with(http.Options { max_body: 256 << 10 }, group => {
    group.write("POST /pharmacies/:pharmacy/sections/:section/edits", make_edit)
  })

  router.write("POST /pharmacies/:pharmacy/sections/:section/reconciliations", reconcile)
  router.write("POST /pharmacies/:pharmacy/sections/:section/withdrawals", withdraw)
}

type FactNumbers = List<Int>
  where it.size <= sections.max_standing_facts and Set.of(it).size == it.size,
    "must have at most 200 facts, and none twice"

type EditForm =
  | fact(FactForm)
  | wording(WordingForm)
  | translation(TranslationForm)
  | restore(RestoreForm)

EditForm is Json { tag = :member("kind") }

data FactForm {
  language: Language,
  base: Int,
  text: NewProse,
  summary: NewLine,
  replaces: FactNumbers = [],
}

data WordingForm { language: Language, base: Int, text: NewProse }

data TranslationForm {
  language: Language,
  base: Int,
  text: NewProse,
  source_revision: Int,
  facts: FactNumbers,
}

data RestoreForm { language: Language, base: Int, from_revision: Int }

fn is_allowed(form: EditForm, rights: Rights, pharmacy: Str) -> Bool {
  match form {
    :fact(_) => rights.decides_facts(pharmacy)
    :wording(wording) => rights.may_write(pharmacy, wording.language)
    :translation(translation) => rights.may_write(pharmacy, translation.language)
    :restore(restore) => rights.may_write(pharmacy, restore.language)
  }
}

fn to_edit(form: EditForm, state: State, pharmacy: Str, section: Str, row: Section) -> Edit {
  match form {
    :fact(FactForm { language, base, text, summary, replaces }) => {
      Edit { language, base, text, change: :fact(NewFact { summary, replaces }) }
    }
    :wording(WordingForm { language, base, text }) => Edit {
      language,
      base,
      text,
      change: :wording,
    }
    :translation(TranslationForm { language, base, text, source_revision, facts }) => {
      source =
        state.history.get((pharmacy, section, source_revision)) else fail Refusal.unknown_source

      translation = Translation { source: source.content.language, source_revision, facts }
      Edit { language, base, text, change: :translation(translation) }
    }
    :restore(RestoreForm { language, base, from_revision }) => {
      // The section would refuse this too, but it has to come before the other refusals.
      if base != row.revision(language) { fail Refusal.stale_base }

      earlier = state.history.get((pharmacy, section, from_revision))?.content
      if earlier is not some(Edit { language: written_in, text, .. }) or written_in != language {
        fail Refusal.unknown_revision
      }

      if not state.can_restore(pharmacy, section, row, language, from_revision) {
        fail Refusal.facts_changed
      }

      Edit { language, base, text, change: :restore(Restore { from_revision }) }
    }
  }
}

// What the edit left its version lacking, the facts that a new one is in conflict with, those that
// the version no longer states, and those that it ended though the version lacked them. For a
// restore, `dropped` and `copies` come from the history (restore_warnings.stet).
data Outcome is Json {
  revision: Int,
  current: Bool,
  lacks: List<Int>,
  conflicts_with: List<Int>,
  dropped: List<Int>,
  unseen: List<UnseenFact>,
  copies: List<Reopened>,
}

data UnseenFact { fact: Int, origin: Language, summary: Text }

// Returns the standing facts that this edit would end, and that its version lacks.
fn unseen_by(section: Section, new: Edit) -> List<UnseenFact> {
  :fact(added) = new.change else return []
  section.lacking(new.language).filter(number => added.replaces.has(number)).map(number => {
    fact = section.facts[number]
    UnseenFact { fact: number, origin: fact.origin, summary: fact.summary }
  })
}

// Makes the edit and returns what its author is told, or fails with a Refusal. It's inline so
// that the store's proofs can see the edit.
inline fn apply_and_report(edit section: Section, new: Edit) -> Outcome {
  claim if succeeds {
    every number: Int {
      result.dropped.has(number)
        == ((old section).statements.states(new.language, number)
          and not section.statements.states(new.language, number))
    }
  }

  // Nobody is told to take a true statement out of their text.
  claim if succeeds and (old section).is_consistent() {
    every number in result.dropped { not section.facts.has(number) }
  }

  // Nobody ends a standing fact that their version lacked without being told which.
  claim if succeeds {
    every number: Int {
      result.unseen.any(ended => ended.fact == number)
        == ((old section).lacks(new.language, number) and not section.facts.has(number))
    }
  }

  claim if succeeds {
    every ended in result.unseen {
      (old section).facts.get(ended.fact) is some(fact)
        and ended.origin == fact.origin
        and ended.summary == fact.summary
    }
  }

  // The store will accept it, along with its record.
  claim if succeeds { audit.explains(new, [], old section, section) }
  claim if succeeds {
    section.continues(old section, new) and section.is_credited_for(old section, new)
  }

  claim if succeeds and new.change is not :fact(_) {
    state.decided_by_staff(section) == state.decided_by_staff(old section)
  }

  stated = section.statements.stated_by(new.language)
  unseen = unseen_by(section, new)
  section.apply(new)
  Outcome {
    revision: section.last_edit,
    current: section.is_current(new.language),
    lacks: section.lacking(new.language),
    conflicts_with: if new.change is :fact(_) {
      section.conflicts_of(section.last_edit)
    } else {
      []
    },
    dropped: stated.filter(number => not section.statements.states(new.language, number)),
    unseen,
    copies: [],
  }
}

// A restore's `dropped` may lie far back in the history. That's never rewritten, so it's read ahead
// of the change, which holds up other writers and has a time limit. This returns none if the caller
// has no right to the revision yet, or it isn't there yet.
fn read_dropped_ahead(
  caller: SignedIn<Text>,
  request: Request,
  pharmacy: Str,
  section: Str,
  form: EditForm,
) -> List<Int>? {
  :restore(RestoreForm { language, from_revision, .. }) = form else return none
  database.read(request, state => {
    if not is_allowed(form, state.rights(caller.id, caller.role), pharmacy) { return none }
    if not state.history.has((pharmacy, section, from_revision)) { return none }
    some(state.dropped_with_text(pharmacy, section, language, from_revision))
  })
}

fn make_edit(
  caller: SignedIn<Text>,
  request: Request,
  pharmacy: Str,
  section: SectionName,
  form: EditForm,
) -> Response {
  dropped_ahead = read_dropped_ahead(caller, request, pharmacy, section, form)
  database.write(request, caller, (state, tx) => {
    if not state.pharmacies.has(pharmacy) { fail error.not_found() }
    if not is_allowed(form, state.rights(tx.user_id, tx.role), pharmacy) { fail error.forbidden() }

    var row = state.sections.get((pharmacy, section)) else Section()
    new = to_edit(form, state, pharmacy, section, row) catch refusal { fail refusal.to_error() }
    var outcome = apply_and_report(edit row, new) catch refusal { fail refusal.to_error() }
    if new.change is :restore(Restore { from_revision }) {
      outcome.dropped =
        dropped_ahead else state.dropped_with_text(pharmacy, section, new.language, from_revision)
      outcome.copies = state.copies_undone(pharmacy, section, row, from_revision)
    }

    state.save_edit(pharmacy, section, row, SavedEdit {
      content: new,
      author: tx.user_id,
      at: tx.now,
    })

    Created(outcome).respond()
  })
}

data Reconciliation is Json { facts: FactNumbers }

fn reconcile(
  caller: SignedIn<Text>,
  request: Request,
  pharmacy: Str,
  section: SectionName,
  form: Reconciliation,
) -> Response {
  database.write(request, caller, (state, tx) => {
    var row = error.found(state.sections.get((pharmacy, section)))
    if not state.rights(tx.user_id, tx.role).decides_facts(pharmacy) { fail error.forbidden() }

    facts = form.facts.sorted()
    row.reconcile(facts) catch refusal { fail refusal.to_error() }
    place = state.reconciliations.count_under((pharmacy, section)) + 1
    state.reconciliations.insert((pharmacy, section, place), SavedReconciliation {
      facts,
      after: row.last_edit,
      author: tx.user_id,
      at: tx.now,
    })

    state.sections.put((pharmacy, section), row)
    http.empty(204)
  })
}

data WithdrawalForm is Json { language: Language, base: Int, facts: FactNumbers, reason: NewLine }
data WithdrawalOutcome is Json { reopened: List<Reopened> }

fn withdraw(
  caller: SignedIn<Text>,
  request: Request,
  pharmacy: Str,
  section: SectionName,
  form: WithdrawalForm,
) -> Response {
  database.write(request, caller, (state, tx) => {
    var row = error.found(state.sections.get((pharmacy, section)))
    if not state.rights(tx.user_id, tx.role).may_withdraw(pharmacy, form.language) {
      fail error.forbidden()
    }

    facts = form.facts.sorted()
    new = Withdrawal { language: form.language, base: form.base, facts, reason: form.reason }
    sources = state.sources(pharmacy, section, row, facts)
    reopened = row.withdraw(new, sources) catch refusal { fail refusal.to_error() }
    saved = SavedWithdrawal {
      content: new,
      reopened,
      after: row.last_edit,
      author: tx.user_id,
      at: tx.now,
    }

    state.save_withdrawal(pharmacy, section, row, saved)
    Created(WithdrawalOutcome { reopened }).respond()
  })
}
