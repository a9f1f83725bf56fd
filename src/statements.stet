// Which facts each version of a section still states. It does from when it takes a fact in, by
// writing or translating it, until it takes in any fact that replaces it, directly or through a
// chain. So a fact can be stated long after it has stopped standing.
import server/store
import ./languages { Language, PerLanguage, per_language }
import ./sections { Change }

// `replaces` has the facts that this one replaces, directly or through a chain, in ascending order.
// It leaves out those that no version stated any more when this one was written.
data Statement { stated_in: PerLanguage<Bool>, replaces: List<Int> }

fn Statement.is_stated(self) -> Bool { Language.all.any(language => @stated_in.at(language)) }

pub type Statements { facts: Map<Int, Statement> = Map() }
pub Statements is store.Row

pub fn Statements.new() -> Statements { Statements {} }

pub fn Statements.is_empty(self) -> Bool { @facts.is_empty() }

pub fn Statements.states(self, language: Language, number: Int) -> Bool {
  @facts.get(number) is some(fact) and fact.stated_in.at(language)
}

// Returns all that a version still states, in ascending order.
pub fn Statements.stated_by(self, language: Language) -> List<Int> {
  claim every number: Int { result.has(number) == @states(language, number) }

  @facts.keys().filter(number => @states(language, number)).sorted()
}

pub spec fn Statements.is_stated(self, number: Int) -> Bool {
  @states(:de, number) or @states(:fr, number) or @states(:it, number) or @states(:rm, number)
}

// Whether it's on record that one fact replaces another.
pub spec fn Statements.links(self, later: Int, earlier: Int) -> Bool {
  @facts.get(later) is some(fact) and fact.replaces.has(earlier)
}

// Whether a fact is one of these, or is replaced by one.
pub spec fn Statements.reaches(self, numbers: [Int], earlier: Int) -> Bool {
  numbers.has(earlier) or any number in numbers { @links(number, earlier) }
}

// Returns what a version has to drop when it takes in this standing fact.
pub fn Statements.outdated(self, language: Language, number: Int) -> List<Int> {
  claim every earlier: Int {
    result.has(earlier) == (@links(number, earlier) and @states(language, earlier))
  }

  @facts[number].replaces.filter(earlier => @states(language, earlier))
}

// A new fact has to have a new number, and no translated fact may replace another.
spec fn Statements.can_record(self, revision: Int, change: Change) -> Bool {
  match change {
    :fact(_) => not @is_stated(revision)
    :wording | :restore(_) => true
    :translation(translation) => @are_unlinked(translation.facts)
  }
}

spec fn Statements.are_unlinked(self, numbers: [Int]) -> Bool {
  every later in numbers {
    every earlier in numbers { not @links(later, earlier) }
  }
}

// Whether this is what an edit makes of `was`.
pub spec fn Statements.has_recorded(
  self,
  was: Statements,
  revision: Int,
  language: Language,
  change: Change,
) -> Bool {
  match change {
    :fact(fact) => @has_exchanged(was, language, [revision], fact.replaces)
      and @has_linked(was, revision, fact.replaces)
    :wording | :restore(_) => @has_exchanged(was, language, [], []) and @keeps_links(was)
    :translation(translation) =>
      @has_exchanged(was, language, translation.facts, translation.facts) and @keeps_links(was)
  }
}

// One version states `taken` in place of all that `replaced` reaches, and nothing else is
// different.
spec fn Statements.has_exchanged(
  self,
  was: Statements,
  version: Language,
  taken: [Int],
  replaced: [Int],
) -> Bool {
  every language: Language {
    every number: Int {
      @states(language, number)
        == if language == version {
          taken.has(number) or (was.states(language, number) and not was.reaches(replaced, number))
        } else {
          was.states(language, number)
        }
    }
  }
}

// The new fact is linked to all that's still stated of what `replaced` reaches.
spec fn Statements.has_linked(self, was: Statements, new: Int, replaced: [Int]) -> Bool {
  every later: Int {
    every earlier: Int {
      if later == new {
        @links(later, earlier) == (was.is_stated(earlier) and was.reaches(replaced, earlier))
      } else {
        not @is_stated(later) or @links(later, earlier) == was.links(later, earlier)
      }
    }
  }
}

spec fn Statements.keeps_links(self, was: Statements) -> Bool {
  every later: Int {
    every earlier: Int {
      if @is_stated(later) { @links(later, earlier) == was.links(later, earlier) }
    }
  }
}

spec fn Statements.has_links_of(self, was: Statements) -> Bool {
  every later: Int {
    every earlier: Int { @links(later, earlier) == was.links(later, earlier) }
  }
}

// Follows an edit that the section has accepted.
pub fn Statements.record(edit self, revision: Int, language: Language, change: Change) {
  claim if (old self).can_record(revision, change) {
    @has_recorded(old self, revision, language, change)
  }

  match change {
    :fact(fact) => {
      replaces = @chain(fact.replaces)
      @facts[revision] = Statement { stated_in: per_language(_ => false), replaces }
      @take_in(language, revision)
    }
    :wording | :restore(_) => {}
    :translation(translation) => for done, number in translation.facts {
      invariant @has_links_of(old self)
      invariant if (old self).are_unlinked(translation.facts) {
        @has_exchanged(old self, language, translation.facts[..done], translation.facts[..done])
      }

      @take_in(language, number)
    }
  }
}

// Returns those of these facts, and of the ones that they replace, that some version still states.
fn Statements.chain(self, replaced: [Int]) -> List<Int> {
  claim every earlier: Int {
    result.has(earlier) == (@is_stated(earlier) and @reaches(replaced, earlier))
  }

  var found = Set.of(replaced)
  for done, number in replaced {
    invariant every earlier: Int {
      found.has(earlier) == (replaced.has(earlier) or @reaches(replaced[..done], earlier))
    }

    found.extend(@facts[number].replaces)
  }

  found.keys().filter(number => @facts.get(number) is some(fact) and fact.is_stated()).sorted()
}

fn Statements.take_in(edit self, language: Language, number: Int) {
  claim @has_links_of(old self)
  claim @has_exchanged(old self, language, [number], [number])

  outdated = @outdated(language, number)
  for done, earlier in outdated {
    invariant every version: Language {
      every other: Int {
        @states(version, other)
          == ((old self).states(version, other)
            and not (version == language and outdated[..done].has(other)))
      }
    }

    @facts[earlier].stated_in.at(language) = false
  }

  @facts[number].stated_in.at(language) = true
}

// Keeps a section from growing with its history. A fact that no version states has been replaced,
// so no later edit can name it.
pub fn Statements.forget_unstated(edit self) {
  claim every number, _ in @facts { @is_stated(number) }
  claim @keeps_links(old self)
  claim every language: Language {
    every number: Int {
      @states(language, number) == (old self).states(language, number)
    }
  }

  @facts.retain((_, fact) => fact.is_stated())
}
