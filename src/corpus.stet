// What a model is trained on: text files that each have a label.
import unicode
import ./tokens

// Saved batches are read as this type, so a stricter rule for uploads goes in `label_fault`.
pub type Label = Text
  where 1 <= it.size <= 100, "must be 1 to 100 bytes",
    is_tidy(it), "can't have control characters, or spaces at its ends"

// A stray newline from a script would otherwise make a second label that looks like the first.
fn is_tidy(name: Str) -> Bool {
  unicode.trim(name) == name and not name.chars.any(c => unicode.category(c) is :control)
}

// The ways in which a label could look just like another, and so take some of its files.
pub table LabelFault | problem: Literal {
  invisible_start    | "begins with an invisible character, such as a byte-order mark"
  invisible_part     | "has an invisible character, such as a zero-width space or a soft hyphen"
  not_composed       | "isn't in Unicode's composed form, NFC"
}

// Returns why a new upload may not use this label. A batch from before this rule may still have it.
pub fn label_fault(label: Str) -> LabelFault? {
  chars = label.char_list()
  if chars.first() is some(first) and tokens.is_invisible(first) { return :invisible_start }
  if chars.any(c => tokens.is_invisible(c) and not shapes_its_neighbor(c)) {
    return :invisible_part
  }

  if unicode.nfc(label) != label { :not_composed } else { none }
}

// Persian and emoji need these joiners and variation selectors.
fn shapes_its_neighbor(c: Char) -> Bool { c is '\u{200c}' | '\u{200d}' | '\u{fe00}'..='\u{fe0f}' }

// Text in UTF-16 or UTF-32 can also be valid UTF-8, with NULs between its letters. A new upload may
// not have one, though a batch from before this rule may.
pub fn has_nul(text: Str) -> Bool { text.has(0) }

pub data LabeledText { label: Label, text: Text }
pub LabeledText is Ordered
