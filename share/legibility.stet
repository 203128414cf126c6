// What a reader can see of the text that someone else typed.
import unicode

// These count as symbols, but are drawn as a gap.
fn is_blank_symbol(c: Char) -> Bool { c is '\u{2800}' | '\u{fffc}' | '\u{1d159}' }

fn is_visible(c: Char) -> Bool {
  unicode.is_printable(c)
    and not (c.is_space() or unicode.is_default_ignorable(c) or is_blank_symbol(c))
}

// Unicode's Bidi_Control characters, which can make a browser draw other text backwards.
fn is_direction_mark(c: Char) -> Bool {
  c is '\u{61c}' | '\u{200e}' | '\u{200f}' | '\u{202a}'..='\u{202e}' | '\u{2066}'..='\u{2069}'
}

pub fn shows_something(text: Str) -> Bool {
  not unicode.trim_where(text, c => not is_visible(c)).is_empty()
}

fn has_direction_mark(text: Str) -> Bool { unicode.split_where(text, is_direction_mark).size > 1 }

// Whether it shows something, and in the order that it was typed.
pub fn is_legible(text: Str) -> Bool { shows_something(text) and not has_direction_mark(text) }
