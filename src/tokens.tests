fn listed(text: Str) -> Text { spaced(text).words().list().join("|") }

test "a token is a run of letters and digits" {
  expect listed("Can't log-in: ERROR 404,\r\nuser_id=7b!") == "can|t|log|in|error|404|user|id|7b"
  expect listed("") == "" and listed(" ?! \u{0} 🙂 ") == ""
  expect listed("Привет,\u{a0}мир — नमस्ते") == "привет|мир|नमस्ते"
}

test "case, encoding and invisible characters make no difference" {
  expect listed("Straße STRASSE") == "strasse|strasse"
  expect listed("CAF\u{c9} cafe\u{301}") == "caf\u{e9}|caf\u{e9}"
  expect listed("\u{feff}fr\u{200b}ee mo\u{ad}ney") == "free|money"
  expect listed("\u{301} a \u{301}") == "a"
}

test "each Chinese character or hiragana is a token" {
  expect listed("退款ok のエラー") == "退|款|ok|の|エラー"
}

test "texts with a space between them have the tokens of each" (first: Text, second: Text) {
  expect spaced("{first} {second}") == spaced(first) + spaced(second)
}

test "a text has the same tokens whether or not it's all ASCII" (text: Text) {
  expect spaced("{text} €") == spaced(text)
}

// Another version has other letters, so it could give the same files a different model.
expect unicode.version == "17.0.0"
