const needed_by_persian_and_emoji =
  "\u{200c}\u{200d}\u{fe00}\u{fe01}\u{fe02}\u{fe03}\u{fe04}\u{fe05}\u{fe06}"
    + "\u{fe07}\u{fe08}\u{fe09}\u{fe0a}\u{fe0b}\u{fe0c}\u{fe0d}\u{fe0e}\u{fe0f}"

test "the characters that a label can't have are those that tokens drop" {
  set_time_limit(120s)
  for code in u32(0)..=0x10_ffff {
    c = Char.of(code) else continue
    if tokens.spaced("0{c}1") == " 01" {
      expected: LabelFault? = if needed_by_persian_and_emoji.contains("{c}") {
        none
      } else {
        :invisible_part
      }

      expect label_fault("{c}") == :invisible_start and label_fault("{c}1") == :invisible_start
      expect label_fault("0{c}") == expected and label_fault("0{c}1") == expected
    } else {
      expect label_fault(unicode.nfc("{c}0{c}")) is none
    }
  }
}

// There are letters with accents both apart and composed, accents that may come in either order,
// the parts of a Korean syllable, a second code for Å, and invisible characters.
const tricky =
  "e\u{301}\u{323}\u{e9}\u{1eb9}\u{1100}\u{1161}\u{ac00}\u{c5}\u{212b}\u{feff}\u{ad}\u{34f}"

fn appearance(label: Str) -> Text {
  visible = label.char_list().filter(c => not unicode.is_default_ignorable(c))
  unicode.nfd(visible.map(c => "{c}").join(""))
}

test "of the spellings that look the same, just one can be a new label" {
  pieces = Set.of(tricky.char_list().map(c => "{c}") + [""])
  var accepted = Map<Text, Set<Text>>()
  for a in pieces {
    for b in pieces {
      for c in pieces {
        label = "x{a}{b}{c}"
        edit spellings = accepted.get_or_insert(appearance(label), Set())
        for spelling in [label, unicode.nfc(label)] {
          if label_fault(spelling) is none { spellings.add(spelling) }
        }
      }
    }
  }

  for _, spellings in accepted { expect spellings.size == 1 }
}
