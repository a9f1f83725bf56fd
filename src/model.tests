// A slow, plain version of a section, written from the spec. It keeps every revision with the whole
// set of facts that it has taken in, and works everything else out from that history.
import ./edits { make }
import ./languages { Language }
import ./sections { NewFact, Section, Translation }
import ./sources

// `known` has each fact that the text has ever taken in, and how many translations that took.
data Revision {
  language: Language,
  known: Map<Int, Int>,
  is_fact: Bool = false,
  replaces: List<Int> = [],
}

// Revision n is at index n - 1.
data Model { revisions: List<Revision> = [], compatible: List<List<Int>> = [] }

fn Model.known(self, language: Language) -> Map<Int, Int> {
  latest = @revisions.last_where(revision => revision.language == language) else return Map()
  latest.known
}

fn Model.standing(self) -> List<Int> {
  List.filled_by(@revisions.size, at => at + 1).filter(number => {
    @revisions[number - 1].is_fact and not @revisions.any(later => later.replaces.has(number))
  })
}

fn Model.lacking(self, language: Language) -> List<Int> {
  @standing().filter(fact => not @known(language).has(fact))
}

fn Model.conflicts_of(self, later: Int) -> List<Int> {
  @standing().filter(earlier => {
    earlier < later
      and not @revisions[later - 1].known.has(earlier)
      and not @compatible.any(facts => facts.has(earlier) and facts.has(later))
  })
}

// A fact's first replacement, and that one's, up to the one that stands.
fn Model.successors(self, fact: Int) -> List<Int> {
  at = @revisions.find_where(later => later.replaces.has(fact)) else return []
  [at + 1] + @successors(at + 1)
}

// The facts that a version took in, that have given way to this one, and whose end it never got.
fn Model.outdated(self, language: Language, standing: Int) -> List<Int> {
  known = @known(language)
  known.keys().sorted().filter(fact => {
    @successors(fact).last() == standing and not @successors(fact).any(later => known.has(later))
  })
}

fn Model.best_source(self, target: Language, reads: [Language]) -> Language? {
  var best: Language? = none, best_score = (0, 0, 0)
  for source in reads {
    hops = @lacking(target).filter_map(fact => @known(source).get(fact))
    score = (Int(hops.size), -@lacking(source).size, -hops.sum())
    if score > best_score {
      best = source
      best_score = score
    }
  }

  best
}

type Pick = Int where 0 <= it <= 5
type Picks = List<Pick> where it.size <= 2

// A pick counts back from the latest fact or revision, so that most steps name real ones.
type Step =
  | state(Language, replaces: Picks)
  | reword(Language)
  | translate(Language, source: Pick, facts: Picks)
  | catch_up(Language, source: Language)
  | reconcile(Pick, Picks)

fn Model.picked(self, picks: [Pick]) -> List<Int> {
  facts = List.filled_by(@revisions.size, at => at + 1).filter(n => @revisions[n - 1].is_fact)
  picks.map(pick => facts.get(facts.size - 1 - pick) else 0)
}

// Takes a step in both, and expects the section to accept it just if the model does.
fn take_step(edit section: Section, edit model: Model, step: Step) {
  match step {
    :state(language, picks) => {
      replaces = model.picked(picks)
      is_valid = replaces.all(fact => model.standing().any(standing => {
        fact == standing or model.outdated(language, standing).has(fact)
      }))

      var known = model.known(language)
      known[model.revisions.size + 1] = 0
      expect accepts(edit section, language, :fact(NewFact { summary: "news", replaces }))
        == is_valid
      if is_valid {
        model.revisions.push(Revision { language, known, is_fact: true, replaces })
      }
    }
    :reword(language) => {
      is_valid = model.revisions.any(revision => revision.language == language)
      expect accepts(edit section, language, :wording) == is_valid
      if is_valid {
        model.revisions.push(Revision { language, known: model.known(language) })
      }
    }
    :translate(language, source, picks) => {
      translate(
        edit section,
        edit model,
        language,
        model.revisions.size - source,
        model.picked(picks),
      )
    }
    :catch_up(language, source) => {
      facts = model.lacking(language).filter(fact => model.known(source).has(fact))
      translate(edit section, edit model, language, section.revision(source), facts)
    }
    :reconcile(first, others) => {
      facts = model.picked([first]) + model.picked(others)
      is_valid = facts.all(fact => model.standing().has(fact))
        and facts.any(later => model.conflicts_of(later).any(earlier => facts.has(earlier)))
      if is_valid {
        section.reconcile(facts)
        model.compatible.push(facts)
      } else {
        expect section.reconcile(facts) fails _
      }
    }
  }
}

fn translate(
  edit section: Section,
  edit model: Model,
  language: Language,
  source_revision: Int,
  facts: List<Int>,
) {
  source = model.revisions.get(source_revision - 1) else return
  is_valid = not facts.is_empty()
    and facts.all(fact => source.known.has(fact) and model.lacking(language).has(fact))
  translation = Translation { source: source.language, source_revision, facts }
  expect accepts(edit section, language, :translation(translation)) == is_valid
  if not is_valid { return }

  var known = model.known(language)
  for fact in facts { known[fact] = source.known[fact] + 1 }
  model.revisions.push(Revision { language, known })
}

fn accepts(edit section: Section, language: Language, change: sections.Change) -> Bool {
  _ = make(edit section, language, change) catch _ { return false }
  true
}

type Steps = List<Step> where it.size <= 40

test "a section agrees with its whole history" (steps: Steps, reads: [Language; 3]) {
  var section = Section(), model = Model {}
  for step in steps {
    take_step(edit section, edit model, step)

    standing = model.standing()
    expect section.facts.keys() == standing
    expect section.is_disputed() == standing.any(fact => not model.conflicts_of(fact).is_empty())
    for fact in standing {
      expect section.conflicts_of(fact) == model.conflicts_of(fact)
    }

    for language in Language.all {
      lacking = model.lacking(language)
      expect section.lacking(language) == lacking
      expect section.is_current(language) == (lacking.is_empty() and not standing.is_empty())
      expect sources.best_source(section, language, reads) == model.best_source(language, reads)
      for fact in standing {
        expect section.facts[fact].hops_to(language) == model.known(language).get(fact)
        expect section.facts[fact].outdated_in(language) == model.outdated(language, fact)
      }
    }
  }
}
