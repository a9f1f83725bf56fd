// A slow, plain version of a section, written from the spec. It keeps every revision with the whole
// set of facts that it has taken in, and works everything else out from that history.
import ./languages { Language, per_language }
import ./sections { Change, Edit, NewFact, Reopened, Translation }
import ./state { Copied, SavedEdit, State }

// `known` has each fact that the text has ever taken in, with the translations that it last came
// through, by their revisions. `lacked` is what a new fact's version lacked at the time, and
// `source` is the language that a translation was made from, at its `source_revision`.
pub data Revision {
  language: Language,
  text: Text,
  known: Map<Int, List<Int>>,
  is_fact: Bool = false,
  replaces: List<Int> = [],
  lacked: List<Int> = [],
  source: Language? = none,
  source_revision: Int = 0,
}

// The translation with this revision was withdrawn for one fact.
pub data Withdrawn { revision: Int, fact: Int, language: Language, reason: Text }

// Revision n is at index n - 1.
pub data Model {
  revisions: List<Revision> = [],
  compatible: List<List<Int>> = [],
  withdrawn: List<Withdrawn> = [],
}

fn Model.known(self, language: Language) -> Map<Int, List<Int>> {
  latest = @revisions.last_where(revision => revision.language == language) else return Map()
  latest.known
}

// The withdrawal that took a fact from a text, which is the first to hit one of its translations.
fn Model.taken_by(self, known: Map<Int, List<Int>>, fact: Int) -> Withdrawn? {
  path = try known.get(fact)
  @withdrawn.first_where(withdrawn => withdrawn.fact == fact and path.has(withdrawn.revision))
}

pub fn Model.is_sound(self, known: Map<Int, List<Int>>, fact: Int) -> Bool {
  known.has(fact) and @taken_by(known, fact) is none
}

pub fn Model.includes(self, language: Language, fact: Int) -> Bool {
  @is_sound(@known(language), fact)
}

pub fn Model.withdrawal(self, language: Language, fact: Int) -> Withdrawn? {
  @taken_by(@known(language), fact)
}

pub fn Model.withdrawn_from(self, language: Language) -> List<Int> {
  @standing().filter(fact => @withdrawal(language, fact) is not none)
}

pub fn Model.hops(self, language: Language, fact: Int) -> Int? {
  if @includes(language, fact) { @known(language)[fact].size } else { none }
}

// The standing facts that a version has by a translation.
pub fn Model.translated(self, language: Language) -> List<Int> {
  @standing().filter(fact => @hops(language, fact) is some(hops) and hops > 0)
}

pub fn Model.standing(self) -> List<Int> {
  List.filled_by(@revisions.size, at => at + 1).filter(number => {
    @revisions[number - 1].is_fact and not @revisions.any(later => later.replaces.has(number))
  })
}

pub fn Model.lacking(self, language: Language) -> List<Int> {
  @standing().filter(fact => not @includes(language, fact))
}

pub fn Model.conflicts_of(self, later: Int) -> List<Int> {
  @standing().filter(earlier => {
    earlier < later
      and @revisions[later - 1].lacked.has(earlier)
      and not @compatible.any(facts => facts.has(earlier) and facts.has(later))
  })
}

// Every fact that this one replaces, directly or through a chain.
pub fn Model.replaced_by(self, fact: Int) -> Set<Int> {
  var replaced = Set.of(@revisions[fact - 1].replaces)
  for earlier in reverse 1..fact {
    if replaced.has(earlier) { replaced.extend(@revisions[earlier - 1].replaces) }
  }

  replaced
}

// The facts that a version has taken in, without ever taking in one that replaces them.
pub fn Model.still_stated(self, language: Language) -> List<Int> {
  known = @known(language).keys().sorted()
  corrected = known.flat_map(fact => @replaced_by(fact).keys())
  known.filter(fact => not corrected.has(fact))
}

// The facts that a version still states, and that no longer stand.
pub fn Model.outdated_in(self, language: Language) -> List<Int> {
  @still_stated(language).filter(fact => not @standing().has(fact))
}

pub fn Model.outdated(self, language: Language, standing: Int) -> List<Int> {
  replaced = @replaced_by(standing)
  @still_stated(language).filter(fact => replaced.has(fact))
}

pub fn Model.best_source(self, target: Language, reads: [Language]) -> Language? {
  var best: Language? = none, best_score = (0, 0, 0)
  for source in reads {
    hops = @lacking(target).filter_map(fact => @hops(source, fact))
    score = (Int(hops.size), -@lacking(source).size, -hops.sum())
    if score > best_score {
      best = source
      best_score = score
    }
  }

  best
}

pub fn Model.revision(self, language: Language) -> Int {
  at = @revisions.find_last_where(revision => revision.language == language) else return 0
  at + 1
}

// Whether a text has all that its version includes, and states nothing that it has since dropped.
pub fn Model.can_restore(self, revision: Int) -> Bool {
  Revision { language, known, .. } = @revisions[revision - 1]
  (past, stated) = (Model { revisions: copy @revisions[..revision] }, @still_stated(language))
  @standing().all(fact => @is_sound(known, fact) or not @includes(language, fact))
    and past.still_stated(language).all(fact => stated.has(fact))
}

// What each version has by a translation from a revision that restoring this one would undo.
pub fn Model.copies(self, from_revision: Int) -> List<Copied> {
  Revision { language, text, .. } = @revisions[from_revision - 1]
  undone = List.filled_by(@revisions.size, at => at + 1).filter(number => {
    revision = @revisions[number - 1]
    revision.language == language and number > from_revision and revision.text != text
  })

  Language.all
    .map(version => Copied {
      language: version,
      facts: @translated(version).filter(fact => {
        last = @known(version)[fact].last() else panic("it was translated")
        undone.has(@revisions[last - 1].source_revision)
      }),
    })
    .filter(copied => not copied.facts.is_empty())
}

// Expects the stored history to say what each revision dropped.
pub fn Model.expect_same_dropped(self, stored: State) {
  var stated = per_language(_ => List<Int>())
  for at, revision in @revisions {
    left = Model { revisions: copy @revisions[..at + 1] }.still_stated(revision.language)
    expect stored.dropped_with_text("chur", "access", revision.language, at + 1)
      == stated.at(revision.language).filter(fact => not left.has(fact))
    stated.at(revision.language) = left
  }
}

// Returns a store with these revisions as the history of "access" in "chur". Their bases are made
// up, and a restore is stored as a wording fix.
pub fn Model.stored(self) -> State {
  var stored = State {}
  for at, revision in @revisions {
    change: Change = if revision.source is some(source) {
      facts = revision.known.keys().filter(fact => revision.known[fact].last() == at + 1)
      :translation(Translation { source, source_revision: revision.source_revision, facts })
    } else if revision.is_fact {
      :fact(NewFact { summary: "news", replaces: revision.replaces })
    } else {
      :wording
    }

    content = Edit { language: revision.language, base: 0, text: revision.text, change }
    saved = SavedEdit { content, author: "ann", at: Moment.epoch() }
    stored.history.insert(("chur", "access", at + 1), saved)
  }

  stored
}

pub fn Model.add_fact(edit self, language: Language, replaces: List<Int>) {
  var known = @known(language)
  known[@revisions.size + 1] = []
  (text, lacked) = ("News {@revisions.size + 1}", @lacking(language))
  @revisions.push(Revision { language, text, known, is_fact: true, replaces, lacked })
}

// Follows a wording fix or a restore.
pub fn Model.add_text(edit self, language: Language, take text: Text) {
  @revisions.push(Revision { language, text, known: @known(language) })
}

pub fn Model.add_translation(edit self, language: Language, source_revision: Int, facts: [Int]) {
  var known = @known(language)
  source = @revisions[source_revision - 1]
  for fact in facts { known[fact] = source.known[fact] + [@revisions.size + 1] }
  @revisions.push(Revision {
    language,
    text: "in {language}",
    known,
    source: source.language,
    source_revision,
  })
}

// Returns what each version lacks now and didn't before.
pub fn Model.withdraw(edit self, language: Language, facts: [Int], reason: Str) -> List<Reopened> {
  lacked = per_language(version => @lacking(version))
  for fact in facts {
    revision = @known(language)[fact].last() else panic("it was translated")
    @withdrawn.push(Withdrawn { revision, fact, language, reason })
  }

  Language.all
    .map(version => Reopened {
      language: version,
      facts: @lacking(version).filter(fact => not lacked.at(version).has(fact)),
    })
    .filter(reopened => not reopened.facts.is_empty())
}
