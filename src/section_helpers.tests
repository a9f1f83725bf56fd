// Short ways for tests to edit a section. Each starts from the latest text, and returns the edit's
// number.
import ./languages { Language }
import ./sections { Change, Edit, NewFact, Section, Translation }

pub fn make(edit section: Section, language: Language, change: Change) -> Int {
  text = "{language} text {section.last_edit + 1}"
  section.apply(Edit { language, base: section.revision(language), text, change })
  section.last_edit
}

pub fn state_fact(edit section: Section, language: Language, replaces: List<Int> = []) -> Int {
  make(edit section, language, :fact(NewFact { summary: "news", replaces }))
}

pub fn carry(edit section: Section, source: Language, target: Language, facts: List<Int>) -> Int {
  translation = Translation { source, source_revision: section.revision(source), facts }
  make(edit section, target, :translation(translation))
}
