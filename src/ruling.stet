// What the librarian says is on the page, whatever the typists read there.
import ./line_text { LineText }
import ./recipe { PrintedLine }

// It's written into a mark in the club's text, so it mustn't be able to start a line of its own.
pub type Reason = Text
  where is_reason(it), "must be 1 to 200 characters, with no control characters"

fn is_reason(text: Str) -> Bool {
  1 <= text.char_count() <= 200 and not text.chars.any(c => c.is_unsafe_to_print())
}

// `misprint` says why the text doesn't match the printed check value.
pub data Ruling { text: LineText, misprint: Reason? = none }

pub fn Ruling.fits(self, line: PrintedLine) -> Bool { line.matches(@text) == (@misprint is none) }
