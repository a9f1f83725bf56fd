// Which facts each version of a section still states. It does from when it takes a fact in, by
// writing or translating it, until it takes in any fact that replaces it, directly or through a
// chain. So a fact can be stated long after it has stopped standing.
import server/store
import ./languages { Language, PerLanguage, per_language }
import ./sections { Change }

// `replaces` has the facts that this one replaces, directly or through a chain, in ascending order.
// It leaves out those that no version stated any more when this one was written.
data Statement { stated_in: PerLanguage<Bool>, replaces: List<Int> }

fn Statement.is_stated(self) -> Bool { Language.all.any(language => @stated_in.at(language)) }

pub type Statements { facts: Map<Int, Statement> = Map() }
pub Statements is store.Row

pub fn Statements.new() -> Statements { Statements {} }

pub fn Statements.is_empty(self) -> Bool { @facts.is_empty() }

pub fn Statements.states(self, language: Language, number: Int) -> Bool {
  @facts.get(number) is some(fact) and fact.stated_in.at(language)
}

// Returns what a version has to drop when it takes in this standing fact.
pub fn Statements.outdated(self, language: Language, number: Int) -> List<Int> {
  @facts[number].replaces.filter(earlier => @states(language, earlier))
}

// Follows an edit that the section has accepted.
pub fn Statements.record(edit self, revision: Int, language: Language, change: Change) {
  match change {
    :fact(fact) => {
      replaces = @chain(fact.replaces)
      @facts[revision] = Statement { stated_in: per_language(_ => false), replaces }
      @take_in(language, revision)
    }
    :wording => {}
    :translation(translation) => for number in translation.facts { @take_in(language, number) }
  }
}

// Returns those of these facts, and of the ones that they replace, that some version still states.
fn Statements.chain(self, replaced: [Int]) -> List<Int> {
  var found = Set.of(replaced)
  for number in replaced { found.extend(@facts[number].replaces) }
  found.keys().filter(number => @facts.get(number) is some(fact) and fact.is_stated()).sorted()
}

fn Statements.take_in(edit self, language: Language, number: Int) {
  for earlier in @outdated(language, number) { @facts[earlier].stated_in.at(language) = false }
  @facts[number].stated_in.at(language) = true
}

// Keeps a section from growing with its history. A fact that no version states has been replaced,
// so no later edit can name it.
pub fn Statements.forget_unstated(edit self) { @facts.retain((_, fact) => fact.is_stated()) }
