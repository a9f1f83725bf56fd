// Withdrawing a bad translation, from its version and from all that copied it.
part of sections

// `base` is the latest revision of the version that got these facts wrong.
pub data Withdrawal { language: Language, base: Int, facts: List<Int>, reason: Line }

// What one version lost by a withdrawal.
pub data Reopened { language: Language, facts: List<Int> }
pub Reopened is Json

// The language that each translation was made from, by its revision. Only the history has that.
pub type Provenance = Map<Int, Language>

// Returns the number of the withdrawal that took this fact from a version, if it still lacks it.
pub fn Fact.withdrawal_from(self, language: Language) -> Int? {
  if @coverage.at(language) is :withdrawn(withdrawal) { withdrawal } else { none }
}

// Returns the revision by which a version has this fact, unless it's the original or lacks it.
pub fn Fact.translation_into(self, language: Language) -> Int? {
  if language != @origin and @coverage.at(language) is :included(since, _) { since } else { none }
}

pub spec fn withdrawn_by(facts: Map<Int, Fact>, language: Language, number: Int) -> Int? {
  fact = try facts.get(number)
  if fact.coverage.at(language) is :withdrawn(withdrawal) { withdrawal } else { none }
}

pub spec fn Section.has_lost(self, language: Language, number: Int) -> Bool {
  withdrawn_by(@facts, language, number) is not none
}

// The language that a version has this fact from, if it has it by a translation.
pub spec fn Fact.source_of(self, language: Language?, provenance: Provenance) -> Language? {
  version = try language
  :included(since, _) = @coverage.at(version) else return none
  if version == @origin { none } else { provenance.get(since) }
}

// Whether this fact passed through `via` on its way to a version, or that version is `via` itself.
fn Fact.came_through(self, language: Language, via: Language, provenance: Provenance) -> Bool {
  claim result == @leads_to(language, via, provenance)

  var reached = language
  for _ in Language.all {  // It can't have passed through any of them twice.
    if reached == via { return true }
    revision = @translation_into(reached) else return false
    reached = provenance[revision]
  }

  false
}

// With four languages, a fourth step back could only find one of these again.
spec fn Fact.leads_to(self, language: Language, via: Language, provenance: Provenance) -> Bool {
  first = @source_of(language, provenance)
  second = @source_of(first, provenance)
  language == via or first == via or second == via or @source_of(second, provenance) == via
}

// Returns the standing facts that a version lost by a withdrawal and still lacks.
pub fn Section.withdrawn_from(self, language: Language) -> List<Int> {
  claim every number: Int { result.has(number) == @has_lost(language, number) }
  claim every number in result { @lacks(language, number) }

  @facts.keys().filter(number => @facts[number].withdrawal_from(language) is not none)
}

// Returns the translations by which the versions have these facts.
pub fn Section.translations_of(self, facts: [Int]) -> List<Int> {
  claim every number in facts {
    every language: Language {
      if @facts.get(number) is some(fact) and fact.translation_into(language) is some(revision) {
        result.has(revision)
      }
    }
  }

  facts.filter(number => @facts.has(number)).flat_map(number => {
    Language.all.filter_map(language => @facts[number].translation_into(language))
  })
}

pub spec fn is_reopened(reopened: [Reopened], language: Language, number: Int) -> Bool {
  any version in reopened { version.language == language and version.facts.has(number) }
}

// Whether a withdrawal has the right base, and names just standing facts that its version has
// translated.
pub spec fn Section.may_lose(self, new: Withdrawal) -> Bool {
  new.base == @revision(new.language) and not new.facts.is_empty() and every number in new.facts {
    @includes(new.language, number) and @facts[number].origin != new.language
  }
}

// Whether `reopened` has the withdrawal's facts in its own version, and in each that took them from
// one that's reopened, and nothing else.
pub spec fn Section.reopens(
  self,
  new: Withdrawal,
  provenance: Provenance,
  reopened: [Reopened],
) -> Bool {
  every language: Language {
    every number: Int {
      is_reopened(reopened, language, number)
        == (new.facts.has(number)
          and (language == new.language
            or (@facts.get(number) is some(fact)
              and fact.source_of(language, provenance) is some(source)
              and is_reopened(reopened, source, number))))
    }
  }
}

// Whether `facts` is `was`, with just what's reopened marked as withdrawn.
pub spec fn has_reopened(
  facts: Map<Int, Fact>,
  was: Map<Int, Fact>,
  reopened: [Reopened],
  withdrawal: Int,
) -> Bool {
  has_same_facts(facts, was) and every language: Language {
    every number: Int {
      if facts.get(number) is some(fact) {
        fact.coverage.at(language)
          == if is_reopened(reopened, language, number) {
            Coverage.withdrawn(withdrawal)
          } else {
            was[number].coverage.at(language)
          }
      }
    }
  }
}

// Whether nothing but their coverage differs.
pub spec fn has_same_facts(facts: Map<Int, Fact>, was: Map<Int, Fact>) -> Bool {
  (every number: Int { facts.has(number) == was.has(number) })
    and every number, fact in facts { fact == Fact { ..was[number], coverage: fact.coverage } }
}

// Makes the withdrawal, whose number is then `last_withdrawal`, or fails with a Refusal.
// `provenance` has to cover the translations of its facts.
pub fn Section.withdraw(edit self, new: Withdrawal, provenance: Provenance) -> List<Reopened> {
  claim if fails { identical(self, old self) }
  claim succeeds == (old self).may_lose(new)

  // It takes its facts from its own version and from the copies, and says so.
  claim if succeeds {
    @last_withdrawal == old @last_withdrawal + 1
      and (old self).reopens(new, provenance, result)
      and has_reopened(@facts, old @facts, result, @last_withdrawal)
  }

  claim if succeeds {
    every language: Language {
      every number: Int {
        is_reopened(result, language, number)
          == ((old self).includes(language, number) and @lacks(language, number))
      }
    }
  }

  claim if succeeds {
    @has_credits_without(old self, result) and @has_losses_after(old self, result)
  }

  // It isn't an edit: no text, revision or conflict changes, and nothing that a version still
  // states.
  claim @last_edit == old @last_edit and @versions == old @versions
  claim identical(@statements, old @statements)
  claim @facts.keys() == (old @facts).keys() and has_same_facts(@facts, old @facts)
  claim every earlier: Int {
    every later: Int {
      @in_conflict(earlier, later) == (old self).in_conflict(earlier, later)
    }
  }

  claim if succeeds { @has_conflicts_after(old self, []) }
  claim every history: List<Edit> {
    if (old self).follows(history) { @follows(history) }
  }

  claim if succeeds and (old self).is_covered_by(provenance, new.facts) {
    @is_reopened_by(old self, new, provenance, result)
  }

  if new.base != @revision(new.language) { fail Refusal.stale_base }
  if new.facts.is_empty() { fail Refusal.empty_withdrawal }
  if not new.facts.all(number => @facts.has(number)) { fail Refusal.not_standing }
  if new.facts.any(number => @facts[number].translation_into(new.language) is none) {
    fail Refusal.not_translated
  }

  reopened = @copies_of(new, provenance)
  @last_withdrawal += 1
  mark_withdrawn(edit @facts, reopened, @last_withdrawal)
  reopened
}

fn Section.copies_of(self, new: Withdrawal, provenance: Provenance) -> List<Reopened> {
  claim if @may_lose(new) { @reopens(new, provenance, result) }

  reopened = Language.all.filter_map(language => {
    lost =
      new.facts.filter(number => @facts[number].came_through(language, new.language, provenance))
    if lost.is_empty() { none } else { Reopened { language, facts: lost } }
  })

  prove every language: Language {
    every number: Int {
      is_reopened(reopened, language, number)
        == (new.facts.has(number)
          and @facts.get(number) is some(fact)
          and fact.leads_to(language, new.language, provenance))
    }
  }

  prove every language: Language {
    every number in new.facts {
      if @facts.get(number) is some(fact) {
        fact.leads_to(language, new.language, provenance)
          == (language == new.language
            or (fact.source_of(language, provenance) is some(source)
              and fact.leads_to(source, new.language, provenance)))
      }
    }
  }

  reopened
}

fn mark_withdrawn(edit facts: Map<Int, Fact>, reopened: [Reopened], withdrawal: Int) {
  claim has_reopened(facts, old facts, reopened, withdrawal)
  claim facts.keys() == (old facts).keys()

  for done, version in reopened {
    invariant has_reopened(facts, old facts, reopened[..done], withdrawal)

    for marked, number in version.facts {
      invariant has_same_facts(facts, old facts)
      invariant every language: Language {
        every other: Int {
          if facts.get(other) is some(fact) {
            fact.coverage.at(language)
              == if is_reopened(reopened[..done], language, other)
                  or (language == version.language and version.facts[..marked].has(other)) {
                    Coverage.withdrawn(withdrawal)
                  } else {
                    (old facts)[other].coverage.at(language)
                  }
          }
        }
      }

      facts[number].coverage.at(version.language) = :withdrawn(withdrawal)
    }
  }
}
