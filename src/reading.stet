// The routes that show what the directory says, and how it came to.
import error
import json { Json }
import server/http { Anyone, Request, SignedIn }
import server/verbs { Verbs }
import ./languages { Language, PerLanguage, per_language }
import ./paging { Page, PageQuery }
import ./sections { Change, Reopened, Section }
import ./state { database, SavedReconciliation, SavedWithdrawal, State }
import ./texts { SectionName }

pub fn add_routes(edit router: http.Router<Text>) {
  router.read("GET /pharmacies/:pharmacy/versions/:language", show_entry)
  router.read("GET /pharmacies/:pharmacy/sections/:section", show_section)
  router.read("GET /pharmacies/:pharmacy/sections/:section/edits", list_edits)
  router.read("GET /pharmacies/:pharmacy/sections/:section/reconciliations", list_reconciliations)
  router.read("GET /pharmacies/:pharmacy/sections/:section/withdrawals", list_withdrawals)
}

// A pharmacy's whole entry in one language.
data EntryView is Json { name: Text, address: Text, current: Bool, sections: List<EntrySection> }

// `current_in` tells the reader of a stale text where to look instead.
data EntrySection {
  name: Text,
  revision: Int,
  text: Text?,
  current: Bool,
  lacks: List<Int>,
  withdrawn: List<Int>,
  outdated: List<Int>,
  disputed: Bool,
  current_in: List<Language>,
}

EntrySection is Json { writes_null = true }

// Whether these are just the facts that a version still states, and that no longer stand.
spec fn are_outdated(facts: [Int], section: Section, language: Language) -> Bool {
  every number: Int {
    facts.has(number)
      == (section.statements.states(language, number) and not section.facts.has(number))
  }
}

fn entry_section(name: Str, section: Section, language: Language) -> EntrySection {
  claim result.text == section.versions.at(language)?.text
  claim are_outdated(result.outdated, section, language)

  EntrySection {
    name,
    revision: section.revision(language),
    text: section.text_in(language),
    current: section.is_current(language),
    lacks: section.lacking(language),
    withdrawn: section.withdrawn_from(language),
    outdated: section.outdated_in(language),
    disputed: section.is_disputed(),
    current_in: Language.all.filter(other => section.is_current(other)),
  }
}

fn show_entry(_: Anyone, request: Request, pharmacy: Str, language: Language) -> EntryView {
  database.read(request, state => {
    listed = error.found(state.pharmacies.get(pharmacy))
    shown = state.sections.all()
      .under(pharmacy)
      .to_list()
      .map((((_, name), section)) => entry_section(name, section, language))

    current = shown.all(section => section.current)
    EntryView { name: listed.name, address: listed.address, current, sections: shown }
  })
}

data SectionView is Json {
  disputed: Bool,
  versions: PerLanguage<VersionView>,
  facts: List<FactView>,
}

data VersionView {
  revision: Int,
  text: Text?,
  current: Bool,
  includes: List<Int>,
  lacks: List<Int>,
  withdrawn: List<Int>,
  outdated: List<Int>,
}

VersionView is Json { writes_null = true }

fn version_view(section: Section, language: Language) -> VersionView {
  claim result.text == section.versions.at(language)?.text
  claim are_outdated(result.outdated, section, language)

  VersionView {
    revision: section.revision(language),
    text: section.text_in(language),
    current: section.is_current(language),
    includes: section.facts.keys().filter(number => section.facts[number].is_in(language)),
    lacks: section.lacking(language),
    withdrawn: section.withdrawn_from(language),
    outdated: section.outdated_in(language),
  }
}

pub data FactView is Json { fact: Int, origin: Language, summary: Text, conflicts_with: List<Int> }

// A conflict is listed once, at the later of its two facts.
pub fn fact_views(section: Section) -> List<FactView> {
  claim result.map(view => view.fact) == section.facts.keys()
  claim every view in result {
    every earlier: Int {
      view.conflicts_with.has(earlier) == section.in_conflict(earlier, view.fact)
    }
  }

  section.facts.map((number, fact) => FactView {
    fact: number,
    origin: fact.origin,
    summary: fact.summary,
    conflicts_with: section.conflicts_of(number),
  })
}

fn show_section(_: Anyone, request: Request, pharmacy: Str, section: SectionName) -> SectionView {
  database.read(request, state => {
    row = error.found(state.sections.get((pharmacy, section)))
    versions = per_language(language => version_view(row, language))
    SectionView { disputed: row.is_disputed(), versions, facts: fact_views(row) }
  })
}

fn check_history_access(state: State, caller: SignedIn<Text>, pharmacy: Str, section: Str) {
  if not state.sections.has((pharmacy, section)) { fail error.not_found() }
  if not state.rights(caller.id, caller.role).sees_history(pharmacy) { fail error.forbidden() }
}

data EditView is Json {
  revision: Int,
  language: Language,
  base: Int,
  text: Text,
  change: Change,
  author: Text,
  at: Moment,
}

fn list_edits(
  caller: SignedIn<Text>,
  request: Request,
  pharmacy: Str,
  section: SectionName,
  wanted: PageQuery,
) -> Page<EditView> {
  database.read(request, state => {
    check_history_access(state, caller, pharmacy, section)

    rows = state.history.all().under((pharmacy, section))
    paging.reply(rows.page(wanted.from, wanted.limit, ((_, _, revision), saved) => {
      sections.Edit { language, base, text, change } = saved.content
      EditView { revision, language, base, text, change, author: saved.author, at: saved.at }
    }))
  })
}

data ReconciliationView is Json { facts: List<Int>, after: Int, author: Text, at: Moment }

fn list_reconciliations(
  caller: SignedIn<Text>,
  request: Request,
  pharmacy: Str,
  section: SectionName,
  wanted: PageQuery,
) -> Page<ReconciliationView> {
  database.read(request, state => {
    check_history_access(state, caller, pharmacy, section)

    rows = state.reconciliations.all().under((pharmacy, section))
    paging.reply(rows.page(wanted.from, wanted.limit, (_, saved) => {
      SavedReconciliation { facts, after, author, at } = saved
      ReconciliationView { facts, after, author, at }
    }))
  })
}

data WithdrawalView is Json {
  language: Language,
  facts: List<Int>,
  reason: Text,
  reopened: List<Reopened>,
  after: Int,
  author: Text,
  at: Moment,
}

fn list_withdrawals(
  caller: SignedIn<Text>,
  request: Request,
  pharmacy: Str,
  section: SectionName,
  wanted: PageQuery,
) -> Page<WithdrawalView> {
  database.read(request, state => {
    check_history_access(state, caller, pharmacy, section)

    rows = state.withdrawals.all().under((pharmacy, section))
    paging.reply(rows.page(wanted.from, wanted.limit, (_, saved) => {
      SavedWithdrawal { content, reopened, after, author, at } = saved
      sections.Withdrawal { language, facts, reason, .. } = content
      WithdrawalView { language, facts, reason, reopened, after, author, at }
    }))
  })
}
