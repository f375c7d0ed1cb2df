// A server with 1500M starts again on 120 models of short words, and serves as before.
import ./helpers/many_models

const fingerprint = "81d7e26d0a255eb60626ce7d8e0c2d6f527e25312b8128a783f3025e0711cbcf"

fn main() {
  text = List.filled_by(4_400, at => "w{at.zero_pad(4)}").join(" ")
  many_models.check_restart("1500M", text, 120, fingerprint)
}
