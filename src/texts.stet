// The kinds of text that people write, and their limits.
import unicode

// A name, an address or the summary of a fact.
pub type Line = Text where is_written(it, 500), "must have 1 to 500 characters, and not be blank"

// What a section says in one language.
pub type Prose = Text
  where is_written(it, 10_000), "must have 1 to 10,000 characters, and not be blank"

// What a request may send. These are stricter, since texts that were saved with only invisible
// characters have to stay readable.
pub type NewLine = Line where is_visible(it), "can't be blank"
pub type NewProse = Prose where is_visible(it), "can't be blank"

// A section's name in paths, such as "services" or "opening-hours".
pub type SectionName = Text
  where 1 <= it.size <= 64 and it.bytes.all(byte => byte is 'a'..='z' | '0'..='9' | '-')

fn is_written(text: Str, max_chars: Int) -> Bool {
  text.char_count() <= max_chars and not unicode.trim(text).is_empty()
}

expect is_written("Zürich", 6) and not is_written("Zürich", 5)
expect not is_written("", 6) and not is_written(" \n\u{a0}", 6)

fn is_visible(text: Str) -> Bool { not unicode.trim_where(text, is_invisible).is_empty() }

fn is_invisible(c: Char) -> Bool {
  c.is_space() or unicode.is_default_ignorable(c) or unicode.category(c) is :control | :format
}
