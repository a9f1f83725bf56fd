// One section of a pharmacy's entry, such as "services" or "access": its text in each language, and
// which facts each of those versions includes.
//
// A section numbers its edits from 1, across all languages. That number is also the revision of the
// text that the edit wrote, and the number of the fact that it added, if any. Only a new fact gets
// an identity, so a change is still the same change however many translations it has been through.
import ./languages { Language, PerLanguage, per_language }
import ./texts { Line, Prose }

pub const max_standing_facts = 200

// `base` is the revision of the version that the editor started from, or 0 if it had no text.
pub data Edit { language: Language, base: Int, text: Prose, change: Change }

pub type Change = fact(NewFact) | wording

pub data NewFact { summary: Line }

pub type Refusal = stale_base | no_text | too_many_facts

pub data Version { revision: Int, text: Prose }

// Whether a version includes a fact. `since` is its first revision that did.
pub type Coverage = included(since: Int) | lacking

pub data Fact { summary: Line, origin: Language, coverage: PerLanguage<Coverage> }

pub fn Fact.is_in(self, language: Language) -> Bool { @coverage.at(language) is :included(_) }

// `facts` has the standing facts by number, oldest first.
pub type Section {
  pub readonly last_edit: Int = 0,
  pub readonly versions: PerLanguage<Version?> = PerLanguage {
    de: none,
    fr: none,
    it: none,
    rm: none,
  },
  pub readonly facts: Map<Int, Fact> = Map(),
}
  claim every number, _ in @facts { number <= @last_edit }
  // A fact is never work for the language that it was written in.
  claim every _, fact in @facts { fact.is_in(fact.origin) }

// Returns 0 if the language has no text yet.
pub fn Section.revision(self, language: Language) -> Int { @versions.at(language)?.revision else 0 }

pub spec fn Section.includes(self, language: Language, number: Int) -> Bool {
  @facts.get(number) is some(fact) and fact.coverage.at(language) is :included(_)
}

pub spec fn Section.lacks(self, language: Language, number: Int) -> Bool {
  @facts.has(number) and not @includes(language, number)
}

// Returns the numbers of the standing facts that a version doesn't include.
pub fn Section.lacking(self, language: Language) -> List<Int> {
  claim every number: Int { result.has(number) == @lacks(language, number) }

  @facts.keys().filter(number => not @facts[number].is_in(language))
}

pub fn Section.is_current(self, language: Language) -> Bool {
  claim result
    == (@versions.at(language) is not none
      and every number, _ in @facts { @includes(language, number) })

  @versions.at(language) is not none and @facts.all((_, fact) => fact.is_in(language))
}

// Makes the edit, whose number is then `last_edit`, or fails with a Refusal.
pub fn Section.apply(edit self, new: Edit) {
  claim if fails { identical(self, old self) }

  // Nobody overwrites a text that they haven't seen, or another language's.
  claim if new.base != (old self).revision(new.language) { fails }
  claim if succeeds {
    @last_edit == old @last_edit + 1
      and @versions.at(new.language) == Version { revision: @last_edit, text: new.text }
  }

  claim every language: Language {
    language == new.language or @versions.at(language) == (old @versions).at(language)
  }

  // A new fact is work for exactly the other three languages.
  claim if succeeds and new.change is :fact(_) {
    every language: Language { @lacks(language, @last_edit) == (language != new.language) }
  }

  // Any text's wording can be fixed, and that changes nothing about what any version lacks.
  claim if new.change is :wording { identical(@facts, old @facts) }
  claim if new.change is :wording and (old @versions).at(new.language)?.revision == new.base {
    succeeds
  }

  if new.base != @revision(new.language) { fail Refusal.stale_base }
  number = @last_edit + 1
  match new.change {
    :fact(fact) => add_fact(edit @facts, number, new.language, fact)
    :wording => if @versions.at(new.language) is none { fail Refusal.no_text }
  }

  @last_edit = number
  @versions.at(new.language) = Version { revision: number, text: new.text }
}

fn add_fact(edit facts: Map<Int, Fact>, number: Int, origin: Language, new: NewFact) {
  if facts.size >= max_standing_facts { fail Refusal.too_many_facts }

  coverage =
    per_language(language => if language == origin { Coverage.included(number) } else { :lacking })
  facts[number] = Fact { summary: new.summary, origin, coverage }
}
