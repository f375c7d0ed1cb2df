// A server with 2G starts again on 180 models of Chinese characters, and serves as before.
import ./helpers/many_models

const fingerprint = "f144dcd3b6ecdbefd7ed1ea3af5090cd71aaf5ab957b84d752053c7286609356"

fn main() {
  var text = ""
  for at in 0..4_400 {
    text.push_char(Char.of(u32(0x4e00 + at)) else panic("it's a character"))
  }

  many_models.check_restart("2G", text, 180, fingerprint)
}
