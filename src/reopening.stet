// Withdrawing a bad translation, from its version and from all that copied it.
part of sections

// `base` is the latest revision of the version that got these facts wrong.
pub data Withdrawal { language: Language, base: Int, facts: List<Int>, reason: Line }

// What one version lost by a withdrawal.
pub data Reopened { language: Language, facts: List<Int> }
pub Reopened is Json

// The language that each translation was made from, by its revision. Only the history has that.
pub type Sources = Map<Int, Language>

// Returns the number of the withdrawal that took this fact from a version, if it still lacks it.
pub fn Fact.withdrawal_from(self, language: Language) -> Int? {
  if @coverage.at(language) is :withdrawn(withdrawal) { withdrawal } else { none }
}

// Returns the revision by which a version has this fact, unless it's the original or lacks it.
pub fn Fact.translation_into(self, language: Language) -> Int? {
  if language != @origin and @coverage.at(language) is :included(since, _) { since } else { none }
}

// Whether this fact passed through `via` on its way to a version, or that version is `via` itself.
fn Fact.came_through(self, language: Language, via: Language, sources: Sources) -> Bool {
  var reached = language
  for _ in Language.all {  // It can't have passed through any of them twice.
    if reached == via { return true }
    revision = @translation_into(reached) else return false
    reached = sources[revision]
  }

  false
}

// Returns the standing facts that a version lost by a withdrawal and still lacks.
pub fn Section.withdrawn_from(self, language: Language) -> List<Int> {
  @facts.keys().filter(number => @facts[number].withdrawal_from(language) is not none)
}

// Returns the translations by which the versions have these facts.
pub fn Section.translations_of(self, facts: [Int]) -> List<Int> {
  facts.filter(number => @facts.has(number)).flat_map(number => {
    Language.all.filter_map(language => @facts[number].translation_into(language))
  })
}

// Makes the withdrawal, whose number is then `last_withdrawal`, or fails with a Refusal. `sources`
// has to cover the translations of its facts.
pub fn Section.withdraw(edit self, new: Withdrawal, sources: Sources) -> List<Reopened> {
  if new.base != @revision(new.language) { fail Refusal.stale_base }
  if new.facts.is_empty() { fail Refusal.no_facts }
  if not new.facts.all(number => @facts.has(number)) { fail Refusal.not_standing }
  if new.facts.any(number => @facts[number].translation_into(new.language) is none) {
    fail Refusal.not_translated
  }

  reopened = Language.all.filter_map(language => {
    lost = new.facts.filter(number => @facts[number].came_through(language, new.language, sources))
    if lost.is_empty() { none } else { Reopened { language, facts: lost } }
  })

  @last_withdrawal += 1
  for version in reopened {
    for number in version.facts {
      @facts[number].coverage.at(version.language) = :withdrawn(@last_withdrawal)
    }
  }

  reopened
}
