// A slow, plain version of a section, written from the spec. It keeps every revision with the whole
// set of facts that it has taken in, and works everything else out from that history.
import ./edits { make }
import ./languages { Language, per_language }
import ./sections { Change, Edit, NewFact, Reopened, Restore, Section, Translation, Withdrawal }
import ./sources
import ./state as store { Copied, SavedEdit, State }

// `known` has each fact that the text has ever taken in, with the translations that it last came
// through, by their revisions. `lacked` is what a new fact's version lacked at the time, and
// `source` is the language that a translation was made from, at its `source_revision`.
pub data Revision {
  language: Language,
  text: Text,
  known: Map<Int, List<Int>>,
  is_fact: Bool = false,
  replaces: List<Int> = [],
  lacked: List<Int> = [],
  source: Language? = none,
  source_revision: Int = 0,
}

// The translation with this revision was withdrawn for one fact.
pub data Withdrawn { revision: Int, fact: Int, language: Language, reason: Text }

// Revision n is at index n - 1.
pub data Model {
  revisions: List<Revision> = [],
  compatible: List<List<Int>> = [],
  withdrawn: List<Withdrawn> = [],
}

fn Model.known(self, language: Language) -> Map<Int, List<Int>> {
  latest = @revisions.last_where(revision => revision.language == language) else return Map()
  latest.known
}

// The withdrawal that took a fact from a text, which is the first to hit one of its translations.
fn Model.taken_by(self, known: Map<Int, List<Int>>, fact: Int) -> Withdrawn? {
  path = try known.get(fact)
  @withdrawn.first_where(withdrawn => withdrawn.fact == fact and path.has(withdrawn.revision))
}

fn Model.is_sound(self, known: Map<Int, List<Int>>, fact: Int) -> Bool {
  known.has(fact) and @taken_by(known, fact) is none
}

pub fn Model.includes(self, language: Language, fact: Int) -> Bool {
  @is_sound(@known(language), fact)
}

pub fn Model.withdrawal(self, language: Language, fact: Int) -> Withdrawn? {
  @taken_by(@known(language), fact)
}

pub fn Model.withdrawn_from(self, language: Language) -> List<Int> {
  @standing().filter(fact => @withdrawal(language, fact) is not none)
}

fn Model.hops(self, language: Language, fact: Int) -> Int? {
  if @includes(language, fact) { @known(language)[fact].size } else { none }
}

// The standing facts that a version has by a translation.
pub fn Model.translated(self, language: Language) -> List<Int> {
  @standing().filter(fact => @hops(language, fact) is some(hops) and hops > 0)
}

pub fn Model.standing(self) -> List<Int> {
  List.filled_by(@revisions.size, at => at + 1).filter(number => {
    @revisions[number - 1].is_fact and not @revisions.any(later => later.replaces.has(number))
  })
}

pub fn Model.lacking(self, language: Language) -> List<Int> {
  @standing().filter(fact => not @includes(language, fact))
}

pub fn Model.conflicts_of(self, later: Int) -> List<Int> {
  @standing().filter(earlier => {
    earlier < later
      and @revisions[later - 1].lacked.has(earlier)
      and not @compatible.any(facts => facts.has(earlier) and facts.has(later))
  })
}

// Every fact that this one replaces, directly or through a chain.
fn Model.replaced_by(self, fact: Int) -> Set<Int> {
  var replaced = Set.of(@revisions[fact - 1].replaces)
  for earlier in reverse 1..fact {
    if replaced.has(earlier) { replaced.extend(@revisions[earlier - 1].replaces) }
  }

  replaced
}

// The facts that a version has taken in, without ever taking in one that replaces them.
pub fn Model.still_stated(self, language: Language) -> List<Int> {
  known = @known(language).keys().sorted()
  corrected = known.flat_map(fact => @replaced_by(fact).keys())
  known.filter(fact => not corrected.has(fact))
}

// The facts that a version still states, and that no longer stand.
pub fn Model.outdated_in(self, language: Language) -> List<Int> {
  @still_stated(language).filter(fact => not @standing().has(fact))
}

pub fn Model.outdated(self, language: Language, standing: Int) -> List<Int> {
  replaced = @replaced_by(standing)
  @still_stated(language).filter(fact => replaced.has(fact))
}

pub fn Model.best_source(self, target: Language, reads: [Language]) -> Language? {
  var best: Language? = none, best_score = (0, 0, 0)
  for source in reads {
    hops = @lacking(target).filter_map(fact => @hops(source, fact))
    score = (Int(hops.size), -@lacking(source).size, -hops.sum())
    if score > best_score {
      best = source
      best_score = score
    }
  }

  best
}

pub fn Model.revision(self, language: Language) -> Int {
  at = @revisions.find_last_where(revision => revision.language == language) else return 0
  at + 1
}

// Whether a text has all that its version includes, and states nothing that it has since dropped.
pub fn Model.can_restore(self, revision: Int) -> Bool {
  Revision { language, known, .. } = @revisions[revision - 1]
  (past, stated) = (Model { revisions: copy @revisions[..revision] }, @still_stated(language))
  @standing().all(fact => @is_sound(known, fact) or not @includes(language, fact))
    and past.still_stated(language).all(fact => stated.has(fact))
}

// What each version has by a translation from a revision that restoring this one would undo.
pub fn Model.copies(self, from_revision: Int) -> List<Copied> {
  Revision { language, text, .. } = @revisions[from_revision - 1]
  undone = List.filled_by(@revisions.size, at => at + 1).filter(number => {
    revision = @revisions[number - 1]
    revision.language == language and number > from_revision and revision.text != text
  })

  Language.all
    .map(version => Copied {
      language: version,
      facts: @translated(version).filter(fact => {
        last = @known(version)[fact].last() else panic("it was translated")
        undone.has(@revisions[last - 1].source_revision)
      }),
    })
    .filter(copied => not copied.facts.is_empty())
}

// Expects the stored history to say what each revision dropped.
pub fn Model.expect_same_dropped(self, stored: State) {
  var stated = per_language(_ => List<Int>())
  for at, revision in @revisions {
    left = Model { revisions: copy @revisions[..at + 1] }.still_stated(revision.language)
    expect stored.dropped_with_text("chur", "access", revision.language, at + 1)
      == stated.at(revision.language).filter(fact => not left.has(fact))
    stated.at(revision.language) = left
  }
}

// Returns a store with these revisions as the history of "access" in "chur". Their bases are made
// up, and a restore is stored as a wording fix.
fn Model.stored(self) -> State {
  var stored = State {}
  for at, revision in @revisions {
    change: Change = if revision.source is some(source) {
      facts = revision.known.keys().filter(fact => revision.known[fact].last() == at + 1)
      :translation(Translation { source, source_revision: revision.source_revision, facts })
    } else if revision.is_fact {
      :fact(NewFact { summary: "news", replaces: revision.replaces })
    } else {
      :wording
    }

    content = Edit { language: revision.language, base: 0, text: revision.text, change }
    saved = SavedEdit { content, author: "ann", at: Moment.epoch() }
    stored.history.insert(("chur", "access", at + 1), saved)
  }

  stored
}

pub fn Model.add_fact(edit self, language: Language, replaces: List<Int>) {
  var known = @known(language)
  known[@revisions.size + 1] = []
  (text, lacked) = ("News {@revisions.size + 1}", @lacking(language))
  @revisions.push(Revision { language, text, known, is_fact: true, replaces, lacked })
}

// Follows a wording fix or a restore.
pub fn Model.add_text(edit self, language: Language, take text: Text) {
  @revisions.push(Revision { language, text, known: @known(language) })
}

pub fn Model.add_translation(edit self, language: Language, source_revision: Int, facts: [Int]) {
  var known = @known(language)
  source = @revisions[source_revision - 1]
  for fact in facts { known[fact] = source.known[fact] + [@revisions.size + 1] }
  @revisions.push(Revision {
    language,
    text: "in {language}",
    known,
    source: source.language,
    source_revision,
  })
}

// Returns what each version lacks now and didn't before.
pub fn Model.withdraw(edit self, language: Language, facts: [Int], reason: Str) -> List<Reopened> {
  lacked = per_language(version => @lacking(version))
  for fact in facts {
    revision = @known(language)[fact].last() else panic("it was translated")
    @withdrawn.push(Withdrawn { revision, fact, language, reason })
  }

  Language.all
    .map(version => Reopened {
      language: version,
      facts: @lacking(version).filter(fact => not lacked.at(version).has(fact)),
    })
    .filter(reopened => not reopened.facts.is_empty())
}

type Pick = Int where 0 <= it <= 5
type Picks = List<Pick> where it.size <= 2

// A pick counts back from the latest fact or revision, so that most steps name real ones.
type Step =
  | state(Language, replaces: Picks)
  | reword(Language)
  | translate(Language, source: Pick, facts: Picks)
  | catch_up(Language, source: Language)
  | reconcile(Pick, Picks)
  | withdraw(Language, facts: Picks)
  | restore(Pick)

fn Model.picked(self, picks: [Pick]) -> List<Int> {
  facts = List.filled_by(@revisions.size, at => at + 1).filter(n => @revisions[n - 1].is_fact)
  picks.map(pick => facts.get(facts.size - 1 - pick) else 0)
}

// Takes a step in both, and expects the section to accept it just if the model does.
fn take_step(edit section: Section, edit model: Model, step: Step) {
  match step {
    :state(language, picks) => state(edit section, edit model, language, model.picked(picks))
    :reword(language) => {
      is_valid = model.revisions.any(revision => revision.language == language)
      expect accepts(edit section, language, :wording) == is_valid
      if is_valid { model.add_text(language, "reworded") }
    }
    :translate(language, source, picks) => {
      translate(
        edit section,
        edit model,
        language,
        model.revisions.size - source,
        model.picked(picks),
      )
    }
    :catch_up(language, source) => {
      facts = model.lacking(language).filter(fact => model.includes(source, fact))
      translate(edit section, edit model, language, section.revision(source), facts)
    }
    :reconcile(first, others) => {
      facts = model.picked([first]) + model.picked(others)
      is_valid = facts.all(fact => model.standing().has(fact))
        and facts.any(later => model.conflicts_of(later).any(earlier => facts.has(earlier)))
      if is_valid {
        section.reconcile(facts)
        model.compatible.push(facts)
      } else {
        expect section.reconcile(facts) fails _
      }
    }
    :withdraw(language, picks) => withdraw(edit section, edit model, language, model.picked(picks))
    :restore(pick) => _ = restore(edit section, edit model, model.revisions.size - pick)
  }
}

// Returns whether it was accepted. The version then has all that it had before, and no more.
fn restore(edit section: Section, edit model: Model, from_revision: Int) -> Bool {
  language = model.revisions.get(from_revision - 1)?.language else return false
  fits = model.stored().can_restore("chur", "access", section, language, from_revision)
  expect fits == model.can_restore(from_revision)
  if fits {
    _ = make(edit section, language, :restore(Restore { from_revision }))
    model.add_text(language, model.revisions[from_revision - 1].text)
  }

  fits
}

fn withdraw(edit section: Section, edit model: Model, language: Language, named: [Int]) {
  var provenance = sections.Provenance()
  for at, revision in model.revisions {
    if revision.source is some(source) { provenance[at + 1] = source }
  }

  facts = Set.of(named).keys().sorted()
  new = Withdrawal { language, base: model.revision(language), facts, reason: "wrong" }
  if not facts.is_empty() and facts.all(fact => model.translated(language).has(fact)) {
    expect section.withdraw(new, provenance) == model.withdraw(language, facts, "wrong")
  } else {
    expect section.withdraw(new, provenance) fails _
  }
}

fn state(edit section: Section, edit model: Model, language: Language, replaces: List<Int>) {
  allowed = model.standing() + model.still_stated(language)
  is_valid = replaces.all(fact => allowed.has(fact))
  expect accepts(edit section, language, :fact(NewFact { summary: "news", replaces })) == is_valid
  if is_valid { model.add_fact(language, replaces) }
}

fn translate(
  edit section: Section,
  edit model: Model,
  language: Language,
  source_revision: Int,
  facts: List<Int>,
) {
  source = model.revisions.get(source_revision - 1) else return
  is_valid = not facts.is_empty()
    and facts.all(fact => model.is_sound(source.known, fact) and model.lacking(language).has(fact))
  translation = Translation { source: source.language, source_revision, facts }
  expect accepts(edit section, language, :translation(translation)) == is_valid
  if is_valid { model.add_translation(language, source_revision, facts) }
}

fn accepts(edit section: Section, language: Language, change: sections.Change) -> Bool {
  _ = make(edit section, language, change) catch _ { return false }
  true
}

type Steps = List<Step> where it.size <= 40

test "a section agrees with its whole history" (steps: Steps, reads: [Language; 3]) {
  var section = Section(), model = Model {}
  for step in steps {
    take_step(edit section, edit model, step)
    expect_agreement(section, model, reads)
  }

  expect_same_restores(section, model)
}

fn expect_same_restores(section: Section, model: Model) {
  stored = model.stored()
  for at, revision in model.revisions {
    expect stored.can_restore("chur", "access", section, revision.language, at + 1)
      == model.can_restore(at + 1)
    expect stored.copies_undone("chur", "access", section, at + 1) == model.copies(at + 1)
  }

  model.expect_same_dropped(stored)
}

fn expect_agreement(section: Section, model: Model, reads: [Language]) {
  standing = model.standing()
  expect section.facts.keys() == standing
  expect section.is_disputed() == standing.any(fact => not model.conflicts_of(fact).is_empty())
  for fact in standing {
    expect section.conflicts_of(fact) == model.conflicts_of(fact)
  }

  for language in Language.all {
    lacking = model.lacking(language)
    expect section.lacking(language) == lacking
    expect section.withdrawn_from(language) == model.withdrawn_from(language)
    expect section.is_current(language) == (lacking.is_empty() and not standing.is_empty())
    expect sources.best_source(section, language, reads) == model.best_source(language, reads)
    for fact in standing {
      expect section.facts[fact].hops_to(language) == model.hops(language, fact)
      expect section.statements.outdated(language, fact) == model.outdated(language, fact)
    }
  }
}

// Few of those steps withdraw a long chain, or one that was redone. These start from two facts that
// have been through every language, and mostly withdraw them and translate them again.
type Rework = withdraw(Language, Picks) | redo(Language, source: Language, Pick) | other(Step)
type Reworks = List<Rework> where it.size <= 30

test "however translations are withdrawn and redone, a section agrees with its whole history" (
  steps: Reworks,
  reads: [Language; 3],
) {
  var section = Section(), model = Model {}
  for order in [[Language.de, :fr, :it, :rm], [Language.rm, :fr, :de, :it]] {
    state(edit section, edit model, order[0], [])
    for language in order[1..] {
      translate(edit section, edit model, language, section.last_edit, model.picked([0]))
    }
  }

  for step in steps {
    match step {
      :withdraw(language, picks) => {
        facts = picks.filter_map(pick => pick_from(model.translated(language), pick))
        withdraw(edit section, edit model, language, facts)
      }
      :redo(language, source, pick) => if pick_from(model.lacking(language), pick) is some(fact) {
        // Every revision is tried as the source, and then the chosen one is used.
        for revision in 1..=section.last_edit {
          var tried = copy section, expected = copy model
          translate(edit tried, edit expected, language, revision, [fact])
        }

        translate(edit section, edit model, language, model.revision(source), [fact])
      }
      :other(other) => take_step(edit section, edit model, other)
    }

    expect_agreement(section, model, reads)
  }

  expect_same_restores(section, model)
}

// Few of those steps correct a fact twice. These do little else, and are never refused. A pick
// counts round the facts that the version states, or that it lacks.
type Correction = add(Language) | correct(Language, Pick, also: Picks) | carry(Language, Pick)
type Corrections = List<Correction> where it.size <= 30

// Takes a step in both, and returns the version that changed and the fact that it took in.
fn take_correction(edit section: Section, edit model: Model, step: Correction) -> (Language, Int)? {
  match step {
    :add(language) => {
      state(edit section, edit model, language, [])
      (language, section.last_edit)
    }
    :correct(language, pick, also) => {
      own = try pick_from(model.still_stated(language), pick)
      others = also.filter_map(other => pick_from(model.standing(), other))
      state(edit section, edit model, language, [own] + others)
      (language, section.last_edit)
    }
    :carry(language, pick) => {
      fact = try pick_from(model.lacking(language), pick)
      translate(edit section, edit model, language, fact, [fact])
      (language, fact)
    }
  }
}

fn pick_from(facts: [Int], pick: Pick) -> Int? {
  if facts.is_empty() { none } else { facts[pick % facts.size] }
}

// Returns a section in which every version states fact 1.
fn shared_start() -> (Section, Model) {
  var section = Section(), model = Model {}
  state(edit section, edit model, :de, [])
  for language in [Language.fr, :it, :rm] { translate(edit section, edit model, language, 1, [1]) }
  (section, model)
}

test "however corrections fork and join, what's outdated and what may be replaced follow the history" (
  steps: Corrections,
) {
  var (section, model) = shared_start()
  for step in steps {
    _ = take_correction(edit section, edit model, step)
    for language in Language.all {
      for fact in model.lacking(language) {
        expect section.statements.outdated(language, fact) == model.outdated(language, fact)
      }

      allowed = model.standing() + model.still_stated(language)
      for number in 1..=section.last_edit {
        var tried = copy section
        correction = NewFact { summary: "news", replaces: [number] }
        expect accepts(edit tried, language, :fact(correction)) == allowed.has(number)
      }
    }
  }
}

test "however corrections fork and join, the texts that can be restored follow the history" (
  steps: Corrections,
) {
  var (section, model) = shared_start()
  for step in steps { _ = take_correction(edit section, edit model, step) }
  expect_same_restores(section, model)
}

// This doesn't ask the model what's outdated. Each text is kept as a list of the facts that it
// says.
test "a translator who does as they're told finds all they're to drop, and leaves nothing replaced" (
  steps: Corrections,
) {
  var (section, model) = shared_start()
  var texts = per_language(_ => Set.of([1]))
  for step in steps {
    before = copy section
    (language, fact) = take_correction(edit section, edit model, step) else continue
    replaced = model.replaced_by(fact)
    edit text = texts.at(language)
    if step is :carry(_, _) {
      for outdated in before.statements.outdated(language, fact) {
        expect text.has(outdated) and replaced.has(outdated)
        text.retain(other => other != outdated)
      }

      expect not text.has_any(replaced)
    } else {
      text.retain(other => not replaced.has(other))  // Staff know what they're correcting.
    }

    text.add(fact)
  }
}

type Undoing = correct(Correction) | withdraw(Language, Pick) | restore(u8)
type Undoings = List<Undoing> where it.size <= 30

// This doesn't ask what can be restored. Each revision's text is kept as the facts that it says,
// each with the revision that put it in those words.
test "whatever is restored, no text is trusted for a fact that it lacks, or is wrong unannounced" (
  steps: Undoings,
) {
  var (section, model) = shared_start()
  var texts = List.filled_by(4, at => Map.of_pairs([(1, Int(at + 1))]))
  for step in steps {
    match step {
      :correct(correction) => {
        before = copy section
        (language, fact) = take_correction(edit section, edit model, correction) else continue
        var text = copy texts[before.revision(language) - 1]
        replaced = model.replaced_by(fact)
        text.retain((other, _) => not replaced.has(other))
        text[fact] = section.last_edit
        texts.push(text)
      }
      :withdraw(language, pick) => {
        fact = pick_from(model.translated(language), pick) else continue
        withdraw(edit section, edit model, language, [fact])
      }
      :restore(pick) => {
        at = Int(pick) % texts.size
        if restore(edit section, edit model, at + 1) { texts.push(texts[at]) }
      }
    }

    for language in Language.all {
      expect_honest(section, language, texts[section.revision(language) - 1])
    }
  }
}

fn expect_honest(section: Section, language: Language, text: Map<Int, Int>) {
  for number, fact in section.facts {
    if fact.coverage.at(language) is :included(since, _) { expect text.get(number) == since }
  }

  warned = section.outdated_in(language) + section.withdrawn_from(language)
  for number, _ in text {
    expect (section.facts.get(number) is some(fact) and fact.is_in(language)) or warned.has(number)
  }

  if section.is_current(language) { expect text.keys().sorted() == section.facts.keys() }
}
