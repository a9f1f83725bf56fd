// One section of a pharmacy's entry, such as "services" or "access": its text in each language, and
// which facts each of those versions includes.
//
// A section numbers its edits from 1, across all languages. That number is also the revision of the
// text that the edit wrote, and the number of the fact that it added, if any. Only a new fact gets
// an identity, so a change is still the same change however many translations it has been through.
import json { Json }
import server/store
import ./languages { Language, PerLanguage, per_language }
import ./refusals { Refusal }
import ./statements { Statements }
import ./texts { Line, Prose }

part accepted_edits, consistency, history, lineage, withdrawing

pub const max_standing_facts = 200

// `base` is the revision of the version that the editor started from, or 0 if it had no text.
pub data Edit { language: Language, base: Int, text: Prose, change: Change }

pub type Change = fact(NewFact) | wording | translation(Translation) | restore(Restore)
pub Change is Json { tag = :member("kind") }

// A fact stands until a later one replaces it.
pub data NewFact { summary: Line, replaces: List<Int> = [] }

// The translator read this revision of the source, and carried over just these facts.
pub data Translation { source: Language, source_revision: Int, facts: List<Int> }

// The edit's text is the one that this revision of the same version had. To a section that's just a
// wording fix, since only the history can tell whether it fits (restore_fit.stet).
pub data Restore { from_revision: Int }

pub data Version { revision: Int, text: Prose }

// Whether a version includes a fact. `since` is the revision that last took it in, and `hops` is
// how many translations it went through to get there. A version lacks a withdrawn fact too, though
// its text still states it.
pub type Coverage = included(since: Int, hops: Int) | lacking | withdrawn(withdrawal: Int)

// `unaware_of` has the earlier facts that the author's version lacked, less those that staff have
// since found compatible. Each is a conflict for as long as it stands.
pub data Fact {
  summary: Line,
  origin: Language,
  coverage: PerLanguage<Coverage>,
  unaware_of: List<Int>,
}

pub Fact is store.Row {
  version = 2
  fn upgrade(take old: FactV1) -> Fact {
    coverage = per_language(language => match old.coverage.at(language) {
      :included(since, hops) => Coverage.included(since, hops)
      :lacking(_) => :lacking
    })

    Fact { summary: old.summary, origin: old.origin, coverage, unaware_of: old.unaware_of }
  }
}

// A fact as it was first saved. Its `outdated` lists can't be trusted, so upgrade.stet goes by the
// history instead.
data FactV1 {
  summary: Line,
  origin: Language,
  coverage: PerLanguage<CoverageV1>,
  unaware_of: List<Int>,
}

type CoverageV1 = included(since: Int, hops: Int) | lacking(outdated: List<Int>)

pub fn Fact.is_in(self, language: Language) -> Bool { @coverage.at(language) is :included(_, _) }

pub fn Fact.hops_to(self, language: Language) -> Int? {
  if @coverage.at(language) is :included(_, hops) { hops } else { none }
}

fn Fact.was_in(self, language: Language, revision: Int) -> Bool {
  @coverage.at(language) is :included(since, _) and since <= revision
}

// `facts` has the standing facts by number, oldest first. Withdrawals are numbered from 1 too,
// apart from the edits.
pub type Section {
  pub readonly last_edit: Int = 0,
  pub readonly versions: PerLanguage<Version?> = PerLanguage {
    de: none,
    fr: none,
    it: none,
    rm: none,
  },
  pub readonly facts: Map<Int, Fact> = Map(),
  pub readonly statements: Statements = Statements(),
  pub readonly last_withdrawal: Int = 0,
}
  claim every number, _ in @facts { number <= @last_edit }
  // A fact is never work for the language that it was written in.
  claim every _, fact in @facts { fact.is_in(fact.origin) }
  claim every method except [fill_in_statements] {
    if (old self).is_consistent() { @is_consistent() }
  }

pub Section is store.Row

pub fn Section.new() -> Section {
  claim result.is_consistent()
  claim every history: List<Edit> { result.follows(history) }
  claim every history: List<Edit> {
    every withdrawals: List<Withdrawal> { result.traces(history, withdrawals) }
  }

  Section {}
}

// This is only for a section that was saved without them.
pub fn Section.fill_in_statements(edit self, take statements: Statements) {
  require @statements.is_empty()

  // So it can't disturb a section that this release made.
  claim @facts.is_empty() or not (old self).is_consistent()

  @statements = statements
}

// Returns 0 if the language has no text yet.
pub fn Section.revision(self, language: Language) -> Int { @versions.at(language)?.revision else 0 }

pub fn Section.text_in(self, language: Language) -> Text? { @versions.at(language)?.text }

// The revision from which a version has included this standing fact, if it does.
pub spec fn credited_since(facts: Map<Int, Fact>, language: Language, number: Int) -> Int? {
  fact = try facts.get(number)
  if fact.coverage.at(language) is :included(since, _) { since } else { none }
}

pub spec fn Section.includes(self, language: Language, number: Int) -> Bool {
  credited_since(@facts, language, number) is not none
}

// Whether the source included this fact by the revision that the translator read.
spec fn Section.source_has(self, translation: Translation, number: Int) -> Bool {
  credited_since(@facts, translation.source, number) is some(since)
    and since <= translation.source_revision
}

pub spec fn Section.lacks(self, language: Language, number: Int) -> Bool {
  @facts.has(number) and not @includes(language, number)
}

// Returns the numbers of the standing facts that a version doesn't include.
pub fn Section.lacking(self, language: Language) -> List<Int> {
  claim every number: Int { result.has(number) == @lacks(language, number) }

  @facts.keys().filter(number => not @facts[number].is_in(language))
}

// Whether a version includes a standing fact that it last took in after this revision.
pub fn Section.has_gained_since(self, language: Language, revision: Int) -> Bool {
  claim result == any number: Int {
    credited_since(@facts, language, number) is some(since) and since > revision
  }

  @facts.any((_, fact) => fact.is_in(language) and not fact.was_in(language, revision))
}

// Returns the facts that a version still states and that no longer stand, in ascending order.
pub fn Section.outdated_in(self, language: Language) -> List<Int> {
  claim every number: Int {
    result.has(number) == (@statements.states(language, number) and not @facts.has(number))
  }

  @statements.stated_by(language).filter(number => not @facts.has(number))
}

pub fn Section.is_current(self, language: Language) -> Bool {
  claim result
    == (@versions.at(language) is not none
      and every number, _ in @facts { @includes(language, number) })

  @versions.at(language) is not none and @facts.all((_, fact) => fact.is_in(language))
}

pub spec fn Section.in_conflict(self, earlier: Int, later: Int) -> Bool {
  @facts.has(earlier) and @facts.get(later) is some(fact) and fact.unaware_of.has(earlier)
}

// Among the facts that still stand, the conflicts are the old ones that weren't reconciled, and
// those of a new fact with what its version lacked.
pub spec fn Section.has_conflicts_after(self, was: Section, reconciled: [Int]) -> Bool {
  every earlier: Int {
    every later: Int {
      if was.facts.has(earlier) and @facts.has(earlier) and @facts.get(later) is some(fact) {
        @in_conflict(earlier, later)
          == if was.facts.has(later) {
            was.in_conflict(earlier, later)
              and not (reconciled.has(earlier) and reconciled.has(later))
          } else {
            was.lacks(fact.origin, earlier)
          }
      }
    }
  }
}

// Returns the earlier facts that this one is in conflict with.
pub fn Section.conflicts_of(self, later: Int) -> List<Int> {
  require @facts.has(later)
  claim every earlier: Int { result.has(earlier) == @in_conflict(earlier, later) }

  @facts[later].unaware_of.filter(earlier => @facts.has(earlier))
}

pub fn Section.is_disputed(self) -> Bool {
  claim result == any earlier: Int {
    any later: Int { @in_conflict(earlier, later) }
  }

  @facts.any((number, _) => not @conflicts_of(number).is_empty())
}

// Settles the conflicts among these facts, which staff have found to be all true together.
pub fn Section.reconcile(edit self, compatible: [Int]) {
  claim if fails { identical(self, old self) }

  // It's accepted just if they all stand, and two of them are in conflict.
  claim succeeds
    == (compatible.all(number => (old @facts).has(number)) and any later in compatible {
      any earlier in compatible { (old self).in_conflict(earlier, later) }
    })

  // It ends just the conflicts among them.
  claim if succeeds { @has_conflicts_after(old self, compatible) }

  // That does nobody's translation for them, and makes no work either.
  claim every language: Language {
    every number: Int {
      @lacks(language, number) == (old self).lacks(language, number)
        and credited_since(@facts, language, number) == credited_since(old @facts, language, number)
    }
  }

  // Only conflicts change: no text, no revision, no fact, and nothing that a version still states.
  claim @last_edit == old @last_edit and @versions == old @versions
  claim @last_withdrawal == old @last_withdrawal
  claim @has_credits_without(old self, []) and @has_losses_after(old self, [])
  claim identical(@statements, old @statements)
  claim @facts.keys() == (old @facts).keys()
  claim every number, fact in @facts {
    fact == Fact { ..(old @facts)[number], unaware_of: fact.unaware_of }
  }

  claim every history: List<Edit> {
    if (old self).follows(history) { @follows(history) }
  }

  claim every history: List<Edit> {
    every withdrawals: List<Withdrawal> {
      if (old self).traces(history, withdrawals) { @traces(history, withdrawals) }
    }
  }

  if not compatible.all(number => @facts.has(number)) { fail Refusal.not_standing }
  if not compatible.any(later => @conflicts_of(later).any(earlier => compatible.has(earlier))) {
    fail Refusal.no_conflict
  }

  for done, number in compatible {
    invariant every earlier: Int {
      every later: Int {
        @in_conflict(earlier, later)
          == ((old self).in_conflict(earlier, later)
            and not (compatible.has(earlier) and compatible[..done].has(later)))
      }
    }

    @facts[number].unaware_of.retain(earlier => not compatible.has(earlier))
  }
}

// Makes the edit, whose number is then `last_edit`, or fails with a Refusal. accepted_edits.stet
// spells out these claims, a subject at a time.
pub fn Section.apply(edit self, new: Edit) {
  claim if fails { identical(self, old self) }

  // Nobody overwrites a text that they haven't seen.
  claim if new.base != (old self).revision(new.language) { fails }
  claim if new.change is not :fact(_) or (old @facts).size <= 200 {
    succeeds == (old self).accepts(new)
  }

  claim if succeeds { @keeps_text_rules(old self, new) }
  claim if succeeds { @keeps_fact_rules(old self, new) } by { cases new.change }
  claim if succeeds { @keeps_credit_rules(old self, new) }
  claim if succeeds { @keeps_conflict_rules(old self, new) } by { cases new.change }

  // Its version then states what it took in, and no longer what that replaces.
  claim if succeeds and (old self).is_consistent() { @results_from(old self, new) }
  claim if succeeds { @is_credited_for(old self, new) }

  // A section goes on giving the answers that its whole history would.
  claim every history: List<Edit> {
    if succeeds and (old self).follows(history) and edit_at(history, @last_edit) == new {
      @follows(history)
    }
  } by {
    edit_follows_history(old self, self, new, history)
  }

  if new.base != @revision(new.language) { fail Refusal.stale_base }
  number = @last_edit + 1
  match new.change {
    :fact(fact) => add_fact(edit @facts, @statements, number, new.language, fact)
    :wording | :restore(_) => if @versions.at(new.language) is none { fail Refusal.no_text }
    :translation(translation) => translate(edit @facts, number, new.language, translation)
  }

  @last_edit = number
  @versions.at(new.language) = Version { revision: number, text: new.text }
  @statements.record(number, new.language, new.change)
  @statements.forget_unstated()
  prove if (old self).is_consistent() {
    @statements.has_recorded(old @statements, @last_edit, new.language, new.change)
  }

  prove if (old self).is_consistent() { @results_from(old self, new) }
  prove if (old self).is_consistent() { @is_consistent() } by {
    edit_keeps_consistency(old self, self, new)
  }
}

fn add_fact(
  edit facts: Map<Int, Fact>,
  statements: Statements,
  number: Int,
  origin: Language,
  new: NewFact,
) {
  claim if succeeds {
    facts.get(number) is some(added) and every earlier: Int {
      added.unaware_of.has(earlier)
        == ((old facts).has(earlier)
          and not new.replaces.has(earlier)
          and credited_since(old facts, origin, earlier) is none)
    }
  }

  // The author may be correcting what another language has corrected already. That's accepted, and
  // the two corrections are then in conflict.
  if not new.replaces.all(other => facts.has(other) or statements.states(origin, other)) {
    fail Refusal.not_standing
  }

  kept = facts.keys().filter(other => not new.replaces.has(other))
  if kept.size >= max_standing_facts { fail Refusal.too_many_facts }

  unaware_of = kept.filter(other => not facts[other].is_in(origin))
  coverage = per_language(language => {
    if language == origin { Coverage.included(number, 0) } else { :lacking }
  })

  facts.retain((other, _) => not new.replaces.has(other))
  facts[number] = Fact { summary: new.summary, origin, coverage, unaware_of }
}

fn translate(
  edit facts: Map<Int, Fact>,
  revision: Int,
  target: Language,
  translation: Translation,
) {
  claim if fails { identical(facts, old facts) }
  claim succeeds
    == (not translation.facts.is_empty() and every number in translation.facts {
      (old facts).get(number) is some(fact)
        and not fact.is_in(target)
        and fact.was_in(translation.source, translation.source_revision)
    })

  claim facts.keys() == (old facts).keys()
  claim every number: Int { facts.has(number) == (old facts).has(number) }
  claim every number, fact in facts {
    fact == Fact { ..(old facts)[number], coverage: fact.coverage }
  }

  claim if succeeds {
    every language: Language {
      every number: Int {
        credited_since(facts, language, number)
          == if language == target and translation.facts.has(number) {
            some(revision)
          } else {
            credited_since(old facts, language, number)
          }
      }
    }
  }

  claim every language: Language {
    every number: Int {
      if credited_since(facts, language, number) is none {
        withdrawn_by(facts, language, number) == withdrawn_by(old facts, language, number)
      }
    }
  }

  if translation.facts.is_empty() { fail Refusal.empty_translation }
  for number in translation.facts {
    fact = facts.get(number) else fail Refusal.not_standing
    if fact.is_in(target) { fail Refusal.already_included }
    if not fact.was_in(translation.source, translation.source_revision) {
      fail Refusal.not_in_source
    }
  }

  for done, number in translation.facts {
    invariant every language: Language {
      every other: Int {
        credited_since(facts, language, other)
          == if language == target and translation.facts[..done].has(other) {
            some(revision)
          } else {
            credited_since(old facts, language, other)
          }
      }
    }

    invariant every language: Language {
      every other: Int {
        if credited_since(facts, language, other) is none {
          withdrawn_by(facts, language, other) == withdrawn_by(old facts, language, other)
        }
      }
    }

    hops = facts[number].hops_to(translation.source) else panic("the source includes each fact")
    facts[number].coverage.at(target) = :included(revision, hops + 1)
  }
}
