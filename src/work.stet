// The routes that tell translators and staff what's waiting for them. Both lists are worked out
// from the sections on each request, so there's no queue to fall out of step.
import json { Json }
import server/http { Request, SignedIn }
import server/verbs { Verbs }
import ./languages { Language }
import ./paging { Page, PageQuery }
import ./reading { FactView }
import ./sections { Section }
import ./sources
import ./state { database }

pub fn add_routes(edit router: http.Router<Text>) {
  router.read("GET /work", list_work)
  router.read("GET /conflicts", list_conflicts)
}

data SectionWork is Json { pharmacy: Text, section: Text, disputed: Bool, tasks: List<Task> }

// One version that lacks facts. `source` is null if the translator reads no version that has any.
data Task { language: Language, base: Int, text: Text?, lacks: List<LackedFact>, source: Source? }
Task is Json { writes_null = true }

data LackedFact {
  fact: Int,
  origin: Language,
  summary: Text,
  outdated: List<Int>,
  included_in: List<Language>,
}

data Source { language: Language, revision: Int, text: Text, facts: List<Int> }

fn task(section: Section, language: Language, reads: [Language]) -> Task? {
  lacks = section.lacking(language).map(number => {
    fact = section.facts[number]
    LackedFact {
      fact: number,
      origin: fact.origin,
      summary: fact.summary,
      outdated: section.statements.outdated(language, number),
      included_in: Language.all.filter(other => fact.is_in(other)),
    }
  })

  if lacks.is_empty() { return none }

  source = sources.best_source(section, language, reads).map(best => Source {
    language: best,
    revision: section.revision(best),
    text: section.text_in(best) else panic("a version that includes a fact has a text"),
    facts: sources.supplied(section, best, language),
  })

  Task {
    language,
    base: section.revision(language),
    text: section.text_in(language),
    lacks,
    source,
  }
}

fn list_work(caller: SignedIn<Text>, request: Request, wanted: PageQuery) -> Page<SectionWork> {
  database.read(request, state => {
    assignment = state.assignment(caller.id)
    if assignment.writes.is_empty() { return Page { items: [], next: none } }

    paging.reply(
      state.sections.all().page(wanted.from, wanted.limit, ((pharmacy, name), section) => {
        tasks = assignment.writes.filter_map(language => task(section, language, assignment.reads))
        if tasks.is_empty() { return none }
        SectionWork { pharmacy, section: name, disputed: section.is_disputed(), tasks }
      })
    )
  })
}

data Dispute is Json { pharmacy: Text, section: Text, facts: List<FactView> }

fn list_conflicts(caller: SignedIn<Text>, request: Request, wanted: PageQuery) -> Page<Dispute> {
  database.read(request, state => {
    rights = state.rights(caller.id, caller.role)
    paging.reply(
      state.sections.all().page(wanted.from, wanted.limit, ((pharmacy, name), section) => {
        if not (section.is_disputed() and rights.decides_facts(pharmacy)) { return none }
        Dispute { pharmacy, section: name, facts: reading.fact_views(section) }
      })
    )
  })
}
