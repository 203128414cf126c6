// What a reader can see of the text that someone else typed.
import unicode

// These count as symbols, but are drawn as a gap.
fn is_blank_symbol(c: Char) -> Bool { c is '\u{2800}' | '\u{fffc}' | '\u{1d159}' }

fn is_gap(c: Char) -> Bool { c.is_space() or is_blank_symbol(c) }

fn is_visible(c: Char) -> Bool {
  unicode.is_printable(c) and not (is_gap(c) or unicode.is_default_ignorable(c))
}

// Unicode's Bidi_Control characters, which can make a browser draw other text backwards.
fn is_direction_mark(c: Char) -> Bool {
  c is '\u{61c}' | '\u{200e}' | '\u{200f}' | '\u{202a}'..='\u{202e}' | '\u{2066}'..='\u{2069}'
}

pub fn shows_something(text: Str) -> Bool {
  for c in text.chars {
    if is_visible(c) { return true }
  }

  false
}

// Whether it shows something, and in the order that it was typed.
pub fn is_legible(text: Str) -> Bool {
  for c in text.chars {
    if is_direction_mark(c) { return false }
  }

  shows_something(text)
}

// Two people's names, or two notes, are the same if they have the same key. It leaves out all that
// someone could hide behind: case, spaces, invisible characters and letters' widths.
pub fn person_or_note_key(text: Str) -> Text {
  unicode.name_key(unicode.split_where(unicode.nfkc(text), c => not is_visible(c)).join(""))
}

// The same for a line's name or scope, in which "1 12" isn't "11 2", and "m²" isn't "m2". It leaves
// out only case and invisible characters, and has one plain space between each word and the next.
pub fn line_text_key(text: Str) -> Text {
  shown = unicode.split_where(text, c => not (is_visible(c) or is_gap(c))).join("")
  words = unicode.split_where(shown, is_gap).filter(word => not word.is_empty())
  unicode.name_key(words.join(" "))
}

// For text that shares a paragraph with a figure, which it could otherwise turn round.
pub fn without_direction_marks(text: Str) -> Text {
  unicode.split_where(text, is_direction_mark).join("")
}
