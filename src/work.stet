// The routes that tell translators and staff what's waiting for them. Both lists are worked out
// from the sections on each request, so there's no queue to fall out of step.
import json { Json }
import server/http { Request, SignedIn }
import server/verbs { Verbs }
import ./access { Assignment, Rights }
import ./languages { Language }
import ./paging { Page, PageQuery }
import ./reading { FactView }
import ./sections { Section }
import ./sources
import ./state { database, State }

pub fn add_routes(edit router: http.Router<Text>) {
  router.read("GET /work", list_work)
  router.read("GET /conflicts", list_conflicts)
}

data SectionWork is Json { pharmacy: Text, section: Text, disputed: Bool, tasks: List<Task> }

// One version that lacks facts. `source` is null if the translator reads no version that has any.
data Task { language: Language, base: Int, text: Text?, lacks: List<LackedFact>, source: Source? }
Task is Json { writes_null = true }

data LackedFact {
  fact: Int,
  origin: Language,
  summary: Text,
  outdated: List<Int>,
  included_in: List<Language>,
  withdrawal: Complaint?,
}

LackedFact is Json { writes_null = true }

// Where a withdrawal was made, and why.
data Complaint { language: Language, reason: Text }

// Finds one of a section's withdrawals by its number.
fn complaint(state: State, pharmacy: Str, name: Str, number: Int) -> Complaint {
  state.withdrawals.read((pharmacy, name, number), saved => {
    Complaint { language: saved.content.language, reason: saved.content.reason }
  }) else panic("each withdrawal is on record")
}

// `facts` are the ones to carry over. Those in `outdated` and `withdrawn` mustn't be copied with
// them.
data Source {
  language: Language,
  revision: Int,
  text: Text,
  facts: List<Int>,
  outdated: List<Int>,
  withdrawn: List<Int>,
}

spec fn Task.is_right(self, section: Section, language: Language, reads: [Language]) -> Bool {
  @language == language
    and @base == section.revision(language)
    and @text == section.versions.at(language)?.text
    and @has_all_that_is_lacking(section)
    and @says_what_to_drop(section)
    and @says_what_was_withdrawn(section)
    and @has_readable_source(section, reads)
}

spec fn Task.has_all_that_is_lacking(self, section: Section) -> Bool {
  @lacks.map(lacked => lacked.fact) == section.lacking(@language)
}

spec fn Task.says_what_to_drop(self, section: Section) -> Bool {
  every lacked in @lacks {
    lacked.outdated == section.statements.outdated(@language, lacked.fact)
  }
}

spec fn Task.says_what_was_withdrawn(self, section: Section) -> Bool {
  every lacked in @lacks {
    (lacked.withdrawal is not none) == section.has_lost(@language, lacked.fact)
  }
}

spec fn Task.has_readable_source(self, section: Section, reads: [Language]) -> Bool {
  best = sources.best_source(section, @language, reads)
  source = @source else return best is none
  best == source.language
    and reads.has(source.language)
    and source.revision == section.revision(source.language)
    and section.versions.at(source.language)?.text == source.text
    and source.facts == sources.supplied(section, source.language, @language)
    and source.outdated == section.outdated_in(source.language)
    and source.withdrawn == section.withdrawn_from(source.language)
}

fn task(
  section: Section,
  language: Language,
  reads: [Language],
  complaint_for: pure fn(Int) -> Complaint,
) -> Task? {
  claim (result is none) == section.lacking(language).is_empty()
  claim if result is some(found) { found.is_right(section, language, reads) }

  lacks = section.lacking(language).map(number => {
    fact = section.facts[number]
    LackedFact {
      fact: number,
      origin: fact.origin,
      summary: fact.summary,
      outdated: section.statements.outdated(language, number),
      included_in: Language.all.filter(other => fact.is_in(other)),
      withdrawal: fact.withdrawal_from(language).map(withdrawal => complaint_for(withdrawal)),
    }
  })

  if lacks.is_empty() { return none }

  source = sources.best_source(section, language, reads).map(best => Source {
    language: best,
    revision: section.revision(best),
    text: section.text_in(best) else panic("a version that includes a fact has a text"),
    facts: sources.supplied(section, best, language),
    outdated: section.outdated_in(best),
    withdrawn: section.withdrawn_from(best),
  })

  Task {
    language,
    base: section.revision(language),
    text: section.text_in(language),
    lacks,
    source,
  }
}

fn work_in(
  state: State,
  pharmacy: Str,
  name: Str,
  section: Section,
  assignment: Assignment,
) -> SectionWork? {
  claim (result is none) == assignment.writes.all(language => section.lacking(language).is_empty())
  claim if result is some(work) {
    work.pharmacy == pharmacy and work.section == name and work.disputed == section.is_disputed()
  }

  // No language that they write is left out, and they're given no other.
  claim if result is some(work) {
    every language in assignment.writes {
      section.lacking(language).is_empty() or work.tasks.any(found => found.language == language)
    }
  }

  claim if result is some(work) {
    every found in work.tasks {
      assignment.writes.has(found.language)
        and found.is_right(section, found.language, assignment.reads)
    }
  }

  tasks = assignment.writes.filter_map(language => {
    task(section, language, assignment.reads, number => complaint(state, pharmacy, name, number))
  })

  if tasks.is_empty() { return none }
  SectionWork { pharmacy, section: name, disputed: section.is_disputed(), tasks }
}

fn list_work(caller: SignedIn<Text>, request: Request, wanted: PageQuery) -> Page<SectionWork> {
  database.read(request, state => {
    assignment = state.assignment(caller.id)
    if assignment.writes.is_empty() { return Page { items: [], next: none } }

    paging.reply(
      state.sections.all().page(wanted.from, wanted.limit, ((pharmacy, name), section) => {
        work_in(state, pharmacy, name, section, assignment)
      })
    )
  })
}

data Dispute is Json { pharmacy: Text, section: Text, facts: List<FactView> }

fn dispute_in(pharmacy: Str, name: Str, section: Section, rights: Rights) -> Dispute? {
  claim (result is not none)
    == (section.is_disputed() and (rights.is_admin or rights.assignment.pharmacies.has(pharmacy)))
  claim if result is some(dispute) {
    dispute.pharmacy == pharmacy
      and dispute.section == name
      and dispute.facts == reading.fact_views(section)
  }

  if not (section.is_disputed() and rights.decides_facts(pharmacy)) { return none }
  Dispute { pharmacy, section: name, facts: reading.fact_views(section) }
}

fn list_conflicts(caller: SignedIn<Text>, request: Request, wanted: PageQuery) -> Page<Dispute> {
  database.read(request, state => {
    rights = state.rights(caller.id, caller.role)
    paging.reply(
      state.sections.all().page(wanted.from, wanted.limit, ((pharmacy, name), section) => {
        dispute_in(pharmacy, name, section, rights)
      })
    )
  })
}
