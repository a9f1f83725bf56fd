// Drawn histories of one section, which has to agree with model.tests after every step.
import ./languages { Language, per_language }
import ./model { Model }
import ./section_helpers { make }
import ./sections { Change, NewFact, Restore, Section, Translation, Withdrawal }
import ./sources

type Pick = Int where 0 <= it <= 5
type Picks = List<Pick> where it.size <= 2

// A pick counts back from the latest fact or revision, so that most steps name real ones.
type Step =
  | state(Language, replaces: Picks)
  | reword(Language)
  | translate(Language, source: Pick, facts: Picks)
  | catch_up(Language, source: Language)
  | reconcile(Pick, Picks)
  | withdraw(Language, facts: Picks)
  | restore(Pick)

fn picked(model: Model, picks: [Pick]) -> List<Int> {
  facts =
    List.filled_by(model.revisions.size, at => at + 1).filter(n => model.revisions[n - 1].is_fact)
  picks.map(pick => facts.get(facts.size - 1 - pick) else 0)
}

// Takes a step in both, and expects the section to accept it just if the model does.
fn take_step(edit section: Section, edit model: Model, step: Step) {
  match step {
    :state(language, picks) => state(edit section, edit model, language, picked(model, picks))
    :reword(language) => {
      is_valid = model.revisions.any(revision => revision.language == language)
      expect accepts(edit section, language, :wording) == is_valid
      if is_valid { model.add_text(language, "reworded") }
    }
    :translate(language, source, picks) => {
      translate(
        edit section,
        edit model,
        language,
        model.revisions.size - source,
        picked(model, picks),
      )
    }
    :catch_up(language, source) => {
      facts = model.lacking(language).filter(fact => model.includes(source, fact))
      translate(edit section, edit model, language, section.revision(source), facts)
    }
    :reconcile(first, others) => {
      facts = picked(model, [first]) + picked(model, others)
      is_valid = facts.all(fact => model.standing().has(fact))
        and facts.any(later => model.conflicts_of(later).any(earlier => facts.has(earlier)))
      if is_valid {
        section.reconcile(facts)
        model.compatible.push(facts)
      } else {
        expect section.reconcile(facts) fails _
      }
    }
    :withdraw(language, picks) => withdraw(edit section, edit model, language, picked(model, picks))
    :restore(pick) => _ = restore(edit section, edit model, model.revisions.size - pick)
  }
}

// Returns whether it was accepted. The version then has all that it had before, and no more.
fn restore(edit section: Section, edit model: Model, from_revision: Int) -> Bool {
  language = model.revisions.get(from_revision - 1)?.language else return false
  fits = model.stored().can_restore("chur", "access", section, language, from_revision)
  expect fits == model.can_restore(from_revision)
  if fits {
    _ = make(edit section, language, :restore(Restore { from_revision }))
    model.add_text(language, model.revisions[from_revision - 1].text)
  }

  fits
}

fn withdraw(edit section: Section, edit model: Model, language: Language, named: [Int]) {
  var provenance = sections.Provenance()
  for at, revision in model.revisions {
    if revision.source is some(source) { provenance[at + 1] = source }
  }

  facts = Set.of(named).keys().sorted()
  new = Withdrawal { language, base: model.revision(language), facts, reason: "wrong" }
  if not facts.is_empty() and facts.all(fact => model.translated(language).has(fact)) {
    expect section.withdraw(new, provenance) == model.withdraw(language, facts, "wrong")
  } else {
    expect section.withdraw(new, provenance) fails _
  }
}

fn state(edit section: Section, edit model: Model, language: Language, replaces: List<Int>) {
  allowed = model.standing() + model.still_stated(language)
  is_valid = replaces.all(fact => allowed.has(fact))
  expect accepts(edit section, language, :fact(NewFact { summary: "news", replaces })) == is_valid
  if is_valid { model.add_fact(language, replaces) }
}

fn translate(
  edit section: Section,
  edit model: Model,
  language: Language,
  source_revision: Int,
  facts: List<Int>,
) {
  source = model.revisions.get(source_revision - 1) else return
  is_valid = not facts.is_empty()
    and facts.all(fact => model.is_sound(source.known, fact) and model.lacking(language).has(fact))
  translation = Translation { source: source.language, source_revision, facts }
  expect accepts(edit section, language, :translation(translation)) == is_valid
  if is_valid { model.add_translation(language, source_revision, facts) }
}

fn accepts(edit section: Section, language: Language, change: Change) -> Bool {
  _ = make(edit section, language, change) catch _ { return false }
  true
}

type Steps = List<Step> where it.size <= 40

test "a section agrees with its whole history" (steps: Steps, reads: [Language; 3]) {
  var section = Section(), model = Model {}
  for step in steps {
    take_step(edit section, edit model, step)
    expect_agreement(section, model, reads)
  }

  expect_same_restores(section, model)
}

fn expect_same_restores(section: Section, model: Model) {
  stored = model.stored()
  for at, revision in model.revisions {
    expect stored.can_restore("chur", "access", section, revision.language, at + 1)
      == model.can_restore(at + 1)
    expect stored.copies_undone("chur", "access", section, at + 1) == model.copies(at + 1)
  }

  model.expect_same_dropped(stored)
}

fn expect_agreement(section: Section, model: Model, reads: [Language]) {
  standing = model.standing()
  expect section.facts.keys() == standing
  expect section.is_disputed() == standing.any(fact => not model.conflicts_of(fact).is_empty())
  for fact in standing {
    expect section.conflicts_of(fact) == model.conflicts_of(fact)
  }

  for language in Language.all {
    lacking = model.lacking(language)
    expect section.lacking(language) == lacking
    expect section.withdrawn_from(language) == model.withdrawn_from(language)
    expect section.is_current(language) == (lacking.is_empty() and not standing.is_empty())
    expect sources.best_source(section, language, reads) == model.best_source(language, reads)
    for fact in standing {
      expect section.facts[fact].hops_to(language) == model.hops(language, fact)
      expect section.statements.outdated(language, fact) == model.outdated(language, fact)
    }
  }
}

// Few of those steps withdraw a long chain, or one that was redone. These start from two facts that
// have been through every language, and mostly withdraw them and translate them again.
type Rework = withdraw(Language, Picks) | redo(Language, source: Language, Pick) | other(Step)
type Reworks = List<Rework> where it.size <= 30

test "however translations are withdrawn and redone, a section agrees with its whole history" (
  steps: Reworks,
  reads: [Language; 3],
) {
  var section = Section(), model = Model {}
  for order in [[Language.de, :fr, :it, :rm], [Language.rm, :fr, :de, :it]] {
    state(edit section, edit model, order[0], [])
    for language in order[1..] {
      translate(edit section, edit model, language, section.last_edit, picked(model, [0]))
    }
  }

  for step in steps {
    match step {
      :withdraw(language, picks) => {
        facts = picks.filter_map(pick => pick_from(model.translated(language), pick))
        withdraw(edit section, edit model, language, facts)
      }
      :redo(language, source, pick) => if pick_from(model.lacking(language), pick) is some(fact) {
        // Every revision is tried as the source, and then the chosen one is used.
        for revision in 1..=section.last_edit {
          var tried = copy section, expected = copy model
          translate(edit tried, edit expected, language, revision, [fact])
        }

        translate(edit section, edit model, language, model.revision(source), [fact])
      }
      :other(other) => take_step(edit section, edit model, other)
    }

    expect_agreement(section, model, reads)
  }

  expect_same_restores(section, model)
}

// Few of those steps correct a fact twice. These do little else, and are never refused. A pick
// counts round the facts that the version states, or that it lacks.
type Correction = add(Language) | correct(Language, Pick, also: Picks) | carry(Language, Pick)
type Corrections = List<Correction> where it.size <= 30

// Takes a step in both, and returns the version that changed and the fact that it took in.
fn take_correction(edit section: Section, edit model: Model, step: Correction) -> (Language, Int)? {
  match step {
    :add(language) => {
      state(edit section, edit model, language, [])
      (language, section.last_edit)
    }
    :correct(language, pick, also) => {
      own = try pick_from(model.still_stated(language), pick)
      others = also.filter_map(other => pick_from(model.standing(), other))
      state(edit section, edit model, language, [own] + others)
      (language, section.last_edit)
    }
    :carry(language, pick) => {
      fact = try pick_from(model.lacking(language), pick)
      translate(edit section, edit model, language, fact, [fact])
      (language, fact)
    }
  }
}

fn pick_from(facts: [Int], pick: Pick) -> Int? {
  if facts.is_empty() { none } else { facts[pick % facts.size] }
}

// Returns a section in which every version states fact 1.
fn shared_start() -> (Section, Model) {
  var section = Section(), model = Model {}
  state(edit section, edit model, :de, [])
  for language in [Language.fr, :it, :rm] { translate(edit section, edit model, language, 1, [1]) }
  (section, model)
}

test "however corrections fork and join, what's outdated and what may be replaced follow the history" (
  steps: Corrections,
) {
  var (section, model) = shared_start()
  for step in steps {
    _ = take_correction(edit section, edit model, step)
    for language in Language.all {
      for fact in model.lacking(language) {
        expect section.statements.outdated(language, fact) == model.outdated(language, fact)
      }

      allowed = model.standing() + model.still_stated(language)
      for number in 1..=section.last_edit {
        var tried = copy section
        correction = NewFact { summary: "news", replaces: [number] }
        expect accepts(edit tried, language, :fact(correction)) == allowed.has(number)
      }
    }
  }
}

test "however corrections fork and join, the texts that can be restored follow the history" (
  steps: Corrections,
) {
  var (section, model) = shared_start()
  for step in steps { _ = take_correction(edit section, edit model, step) }
  expect_same_restores(section, model)
}

// This doesn't ask the model what's outdated. Each text is kept as a list of the facts that it
// says.
test "a translator who does as they're told finds all they're to drop, and leaves nothing replaced" (
  steps: Corrections,
) {
  var (section, model) = shared_start()
  var texts = per_language(_ => Set.of([1]))
  for step in steps {
    before = copy section
    (language, fact) = take_correction(edit section, edit model, step) else continue
    replaced = model.replaced_by(fact)
    edit text = texts.at(language)
    if step is :carry(_, _) {
      for outdated in before.statements.outdated(language, fact) {
        expect text.has(outdated) and replaced.has(outdated)
        text.retain(other => other != outdated)
      }

      expect not text.has_any(replaced)
    } else {
      text.retain(other => not replaced.has(other))  // Staff know what they're correcting.
    }

    text.add(fact)
  }
}

type Undoing = correct(Correction) | withdraw(Language, Pick) | restore(u8)
type Undoings = List<Undoing> where it.size <= 30

// This doesn't ask what can be restored. Each revision's text is kept as the facts that it says,
// each with the revision that put it in those words.
test "whatever is restored, no text is trusted for a fact that it lacks, or is wrong unannounced" (
  steps: Undoings,
) {
  var (section, model) = shared_start()
  var texts = List.filled_by(4, at => Map.of_pairs([(1, Int(at + 1))]))
  for step in steps {
    match step {
      :correct(correction) => {
        before = copy section
        (language, fact) = take_correction(edit section, edit model, correction) else continue
        var text = copy texts[before.revision(language) - 1]
        replaced = model.replaced_by(fact)
        text.retain((other, _) => not replaced.has(other))
        text[fact] = section.last_edit
        texts.push(text)
      }
      :withdraw(language, pick) => {
        fact = pick_from(model.translated(language), pick) else continue
        withdraw(edit section, edit model, language, [fact])
      }
      :restore(pick) => {
        at = Int(pick) % texts.size
        if restore(edit section, edit model, at + 1) { texts.push(texts[at]) }
      }
    }

    for language in Language.all {
      expect_honest(section, language, texts[section.revision(language) - 1])
    }
  }
}

fn expect_honest(section: Section, language: Language, text: Map<Int, Int>) {
  for number, fact in section.facts {
    if fact.coverage.at(language) is :included(since, _) { expect text.get(number) == since }
  }

  warned = section.outdated_in(language) + section.withdrawn_from(language)
  for number, _ in text {
    expect (section.facts.get(number) is some(fact) and fact.is_in(language)) or warned.has(number)
  }

  if section.is_current(language) { expect text.keys().sorted() == section.facts.keys() }
}
