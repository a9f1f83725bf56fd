// The routes that change a section. A restore comes in as an edit, and restoring.stet makes it.
import error
import json { Json }
import server/http { Created, Reply, Request, Response, SignedIn }
import server/verbs { Verbs }
import ./access { Rights }
import ./languages { Language }
import ./outcomes
import ./refusals { Refusal }
import ./restoring { RestoreForm }
import ./sections { Edit, NewFact, Reopened, Section, Translation, Withdrawal }
import ./state { database, SavedEdit, SavedReconciliation, SavedWithdrawal, State }
import ./texts { NewLine, NewProse, SectionName }

pub fn add_routes(edit router: http.Router<Text>) {
  // The longest text takes 120 KB if JSON escapes every character.
  router.with(http.Options { max_body: 256 << 10 }, group => {
    group.write("POST /pharmacies/:pharmacy/sections/:section/edits", make_edit)
  })

  router.write("POST /pharmacies/:pharmacy/sections/:section/reconciliations", reconcile)
  router.write("POST /pharmacies/:pharmacy/sections/:section/withdrawals", withdraw)
}

type FactNumbers = List<Int>
  where it.size <= sections.max_standing_facts and Set.of(it).size == it.size,
    "must have at most 200 facts, and none twice"

type EditForm =
  | fact(FactForm)
  | wording(WordingForm)
  | translation(TranslationForm)
  | restore(RestoreForm)

EditForm is Json { tag = :member("kind") }

data FactForm {
  language: Language,
  base: Int,
  text: NewProse,
  summary: NewLine,
  replaces: FactNumbers = [],
}

data WordingForm { language: Language, base: Int, text: NewProse }

data TranslationForm {
  language: Language,
  base: Int,
  text: NewProse,
  source_revision: Int,
  facts: FactNumbers,
}

// An edit that comes with its text, which is any but a restore.
type WrittenForm = fact(FactForm) | wording(WordingForm) | translation(TranslationForm)

fn make_edit(
  caller: SignedIn<Text>,
  request: Request,
  pharmacy: Str,
  section: SectionName,
  take form: EditForm,
) -> Response {
  written: WrittenForm = match take form {
    :fact(fact) => :fact(fact)
    :wording(wording) => :wording(wording)
    :translation(translation) => :translation(translation)
    :restore(restore) => return restoring.put_back(caller, request, pharmacy, section, restore)
  }

  database.write(request, caller, (state, tx) => {
    if not state.pharmacies.has(pharmacy) { fail error.not_found() }
    if not is_allowed(written, state.rights(tx.user_id, tx.role), pharmacy) {
      fail error.forbidden()
    }

    var row = state.sections.get((pharmacy, section)) else Section()
    new = to_edit(written, state, pharmacy, section) catch refusal { fail refusal.to_error() }
    outcome = outcomes.apply_written(edit row, new) catch refusal { fail refusal.to_error() }

    saved = SavedEdit { content: new, author: tx.user_id, at: tx.now }
    state.save_edit(pharmacy, section, row, saved)
    Created(outcome).respond()
  })
}

fn is_allowed(form: WrittenForm, rights: Rights, pharmacy: Str) -> Bool {
  match form {
    :fact(_) => rights.decides_facts(pharmacy)
    :wording(wording) => rights.may_write(pharmacy, wording.language)
    :translation(translation) => rights.may_write(pharmacy, translation.language)
  }
}

fn to_edit(form: WrittenForm, state: State, pharmacy: Str, section: Str) -> Edit {
  match form {
    :fact(FactForm { language, base, text, summary, replaces }) => {
      Edit { language, base, text, change: :fact(NewFact { summary, replaces }) }
    }
    :wording(WordingForm { language, base, text }) => Edit {
      language,
      base,
      text,
      change: :wording,
    }
    :translation(TranslationForm { language, base, text, source_revision, facts }) => {
      source =
        state.history.get((pharmacy, section, source_revision)) else fail Refusal.unknown_source

      translation = Translation { source: source.content.language, source_revision, facts }
      Edit { language, base, text, change: :translation(translation) }
    }
  }
}

data Reconciliation is Json { facts: FactNumbers }

fn reconcile(
  caller: SignedIn<Text>,
  request: Request,
  pharmacy: Str,
  section: SectionName,
  form: Reconciliation,
) -> Response {
  database.write(request, caller, (state, tx) => {
    var row = error.found(state.sections.get((pharmacy, section)))
    if not state.rights(tx.user_id, tx.role).decides_facts(pharmacy) { fail error.forbidden() }

    facts = form.facts.sorted()
    row.reconcile(facts) catch refusal { fail refusal.to_error() }
    place = state.reconciliations.count_under((pharmacy, section)) + 1
    state.reconciliations.insert((pharmacy, section, place), SavedReconciliation {
      facts,
      after: row.last_edit,
      author: tx.user_id,
      at: tx.now,
    })

    state.sections.put((pharmacy, section), row)
    http.empty(204)
  })
}

data WithdrawalForm is Json { language: Language, base: Int, facts: FactNumbers, reason: NewLine }
data WithdrawalOutcome is Json { reopened: List<Reopened> }

fn withdraw(
  caller: SignedIn<Text>,
  request: Request,
  pharmacy: Str,
  section: SectionName,
  form: WithdrawalForm,
) -> Response {
  database.write(request, caller, (state, tx) => {
    var row = error.found(state.sections.get((pharmacy, section)))
    if not state.rights(tx.user_id, tx.role).may_withdraw(pharmacy, form.language) {
      fail error.forbidden()
    }

    facts = form.facts.sorted()
    new = Withdrawal { language: form.language, base: form.base, facts, reason: form.reason }
    provenance = state.provenance(pharmacy, section, row, facts)
    reopened = row.withdraw(new, provenance) catch refusal { fail refusal.to_error() }
    saved = SavedWithdrawal {
      content: new,
      reopened,
      after: row.last_edit,
      author: tx.user_id,
      at: tx.now,
    }

    state.save_withdrawal(pharmacy, section, row, saved)
    Created(WithdrawalOutcome { reopened }).respond()
  })
}
