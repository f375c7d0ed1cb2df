// Splits text into tokens. Training and classifying both go through `spaced`, so they agree.
//
// Saved models hold tokens that were made by these rules, and auditors expect retraining to
// reproduce them. So a change here would have to leave those models on the old rules.
import unicode

type Role =
  | word_part  // joins the characters around it
  | accent     // joins the token before it, if there is one
  | own_token  // belongs to a script that has no spaces between its words
  | invisible  // is left out, so that it doesn't split a word
  | separator

fn role_of(c: Char) -> Role {
  if Int(c) < 128 {
    return if c is 'a'..='z' | '0'..='9' { :word_part } else { :separator }
  }

  if unicode.is_default_ignorable(c) { return :invisible }
  if unicode.category(c) is :nonspacing_mark | :spacing_mark { return :accent }
  if not (unicode.is_letter(c) or unicode.is_digit(c)) { return :separator }
  if unicode.script(c) is :han | :hiragana { :own_token } else { :word_part }
}

pub fn is_invisible(c: Char) -> Bool { role_of(c) is :invisible }

// Returns the tokens of `text`, with a space before each, to be read with `words()`. A list of them
// would take many times the memory.
pub fn spaced(text: Str) -> Text {
  var tokens = "", previous = Role.separator
  for c in folded(text).chars {
    role = role_of(c)
    match role {
      :word_part | :own_token => {
        if role is :own_token or previous is not :word_part { tokens.push(' ') }
        tokens.push_char(c)
        previous = role
      }
      :accent => if previous is not :separator { tokens.push_char(c) }
      :invisible => {}
      :separator => previous = role
    }
  }

  tokens
}

// Gives one spelling to texts that differ only in case, or in how their accents are encoded.
fn folded(text: Str) -> Text {
  if text.is_ascii() { return text.lower_ascii() }
  unicode.nfc(unicode.fold_full(unicode.nfd(text)))
}
