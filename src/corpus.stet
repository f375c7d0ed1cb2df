// What a model is trained on: text files that each have a label.
import unicode

pub type Label = Text
  where 1 <= it.size <= 100, "must be 1 to 100 bytes",
    is_tidy(it), "can't have control characters, or spaces at its ends"

// A stray newline from a script would otherwise make a second label that looks like the first.
fn is_tidy(name: Str) -> Bool {
  unicode.trim(name) == name and not name.chars.any(c => unicode.category(c) is :control)
}

pub data LabeledText { label: Label, text: Text }
pub LabeledText is Ordered
