import codec
import sha256

fn listed(text: Str) -> Text { spaced(text).words().list().join("|") }

test "a token is a run of letters and digits" {
  expect listed("Can't log-in: ERROR 404,\r\nuser_id=7b!") == "can|t|log|in|error|404|user|id|7b"
  expect listed("") == "" and listed(" ?! \u{0} 🙂 ") == ""
  expect listed("Привет,\u{a0}мир — नमस्ते") == "привет|мир|नमस्ते"
}

test "case, encoding and invisible characters make no difference" {
  expect listed("Straße STRASSE") == "strasse|strasse"
  expect listed("CAF\u{c9} cafe\u{301}") == "caf\u{e9}|caf\u{e9}"
  expect listed("\u{feff}fr\u{200b}ee mo\u{ad}ney") == "free|money"
  expect listed("\u{301} a \u{301}") == "a"
}

test "each Chinese character or hiragana is a token" {
  expect listed("退款ok のエラー") == "退|款|ok|の|エラー"
}

test "texts with a space between them have the tokens of each" (first: Text, second: Text) {
  expect spaced("{first} {second}") == spaced(first) + spaced(second)
}

test "a text has the same tokens whether or not it's all ASCII" (text: Text) {
  expect spaced("{text} €") == spaced(text)
}

// An invisible character is dropped after accents have joined their letters, so it keeps them
// apart. README.md gives this limit. Mending it would change the fingerprints of such files.
expect listed("cafe\u{200b}\u{301}") == "cafe\u{301}"

// The plain version follows NOTES.md a token at a time. It shares only the Unicode tables with
// `spaced`, and has no shortcut for ASCII.
fn plain_tokens(text: Str) -> List<Text> {
  folded_text = unicode.nfc(unicode.fold_full(unicode.nfd(text)))
  chars = folded_text.char_list().filter(c => not unicode.is_default_ignorable(c))
  var found = List<Text>(), start = 0
  while start < chars.size {
    var end = start + 1
    if is_letter_or_digit(chars[start]) {
      while end < chars.size and continues_token(chars[start], chars[end]) { end += 1 }
      found.push(chars[start..end].map(c => "{c}").join(""))
    }

    start = end
  }

  found
}

fn is_letter_or_digit(c: Char) -> Bool {
  category = unicode.category(c).label
  category.starts_with("L") or category == "Nd"
}

fn stands_alone(c: Char) -> Bool { unicode.script(c) is :han | :hiragana }

fn continues_token(first: Char, next: Char) -> Bool {
  is_accent = ["Mn", "Mc"].has(unicode.category(next).label)
  is_accent or (is_letter_or_digit(next) and not stands_alone(first) and not stands_alone(next))
}

fn expect_plain_tokens(text: Str) {
  expected = plain_tokens(text)
  expect spaced(text) == expected.map(token => " {token}").join("")

  // classifier.stet counts on this, so that no message can overflow a score.
  expect expected.size <= text.size
}

test "any text has the plain version's tokens" (text: Text) { expect_plain_tokens(text) }

// There's at least one of each role, and some that folding expands, reorders or composes.
const tricky = "eZ7 _ß\u{130}\u{663}\u{301}\u{345}\u{93e}\u{20e3}退の\u{3099}エ\u{200b}\u{3164}½"

test "every short text of tricky characters has the plain version's tokens" {
  chars = tricky.char_list()
  for a in chars {
    for b in chars {
      for c in chars { expect_plain_tokens("{a}{b}{c}") }
    }
  }
}

test "longer texts of tricky characters have the plain version's tokens" (picks: List<u8>) {
  chars = tricky.char_list()
  expect_plain_tokens(picks.map(pick => "{chars[Int(pick) % chars.size]}").join(""))
}

// Auditors keep fingerprints, so the digest mustn't change, even if a library does.
test "every character has the plain version's tokens, and the same ones in every release" {
  set_time_limit(120s)
  var all_tokens = ""
  for code in u32(0)..=0x10_ffff {
    c = Char.of(code) else continue

    // Each role gives other tokens here.
    text = "e{c}a {c}"
    if not ["Cn", "Co"].has(unicode.category(c).label) {
      expect_plain_tokens(text)
      expect spaced("{c}").words().count() <= c.utf8_size()
    }

    all_tokens.add(spaced(text))
  }

  expect codec.hex(sha256.sha256(all_tokens))
    == "057e11eb379f2dffc6bd926618f47a35d67621d4ebdd02c04155fc5a9c23f9c7"
}

// Another version has other letters, so it could give the same files a different model.
expect unicode.version == "17.0.0"
