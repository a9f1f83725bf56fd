// Which version a translator should work from.
import ./languages { Language }
import ./sections { Section }

// Returns the standing facts that the source includes and the target lacks.
pub fn supplied(section: Section, source: Language, target: Language) -> List<Int> {
  claim every number: Int {
    result.has(number) == (section.includes(source, number) and section.lacks(target, number))
  }

  section.lacking(target).filter(number => section.facts[number].is_in(source))
}

// The best source supplies the most facts. Among those, it lacks the fewest itself, since a stale
// text can mislead. Then it's the closest to the originals, and then the first in `reads`.
pub fn best_source(section: Section, target: Language, reads: [Language]) -> Language? {
  claim (result is none) == reads.all(source => supplied(section, source, target).is_empty())
  claim if result is some(best) {
    reads.has(best) and not supplied(section, best, target).is_empty()
  }

  claim if result is some(best) {
    every other in reads {
      supplied(section, other, target).size <= supplied(section, best, target).size
    }
  }

  useful = reads.filter(source => not supplied(section, source, target).is_empty())
  useful.min_by(source => rank(section, source, target))
}

fn rank(section: Section, source: Language, target: Language) -> (Int, Int, Int) {
  facts = supplied(section, source, target)
  hops = facts.filter_map(number => section.facts[number].hops_to(source)).sum()
  (-facts.size, section.lacking(source).size, hops)
}
