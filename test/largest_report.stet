// Runs the built server on the largest reports. Each has a minute, and the server is killed as soon
// as it has accepted the first.
import exec
import random
import web
import ./helpers/client {
  mistakes_of, sign_up, start_report, start_training, upload, when_ready, when_reported,
}
import ./helpers/forms { form_of }
import ./helpers/server { shut_down, start }

// Returns a model of 50,000 files of 200 tokens, under 20 labels. Nearly all of its 45,000 tokens
// are under every label, which is the slowest kind to judge.
fn train_on_many_files(api: web.Client) -> Text {
  words = List.filled_by(45_000, at => at.to_radix(36, 4))
  var rng = random.new(1)
  for _ in 0..100 {
    _ = upload(api, form_of(List.filled_by(500, at => {
      ("label {at % 20}", List.filled_by(200, _ => words[rng.below(words.size)][..]).join(" "))
    })))
  }

  when_ready(api, start_training(api)).id
}

// A file of 10 MB has a lead that wouldn't fit in 64 bits.
fn check_longest_file(api: web.Client) {
  batch = upload(api, form_of([("b", "x ".repeat(4_999_000))]))
  _ = upload(api, form_of([("b", "y ".repeat(4_999_000)), ("a", "x")]))
  id = when_ready(api, start_training(api)).id
  start_report(api, id)
  _ = when_reported(api, id)

  // That's 4,999,000 × ln((2/3) / (1/4,999,002)).
  if not mistakes_of(api, id)[0].starts_with("{batch},1,a.txt,b,a,75081399.") {
    panic("the longest file wasn't judged whole")
  }
}

fn main() {
  var server = start()
  api = sign_up()
  id = train_on_many_files(api)
  start_report(api, id)

  _ = exec.stop(server, :kill, 0s)
  server = start()
  if when_reported(api, id).files != 50_000 { panic("files were lost") }
  (report, mistakes) = (api.get("/models/{id}/report").body, mistakes_of(api, id))
  if mistakes.size != 1_000 { panic("the table has the wrong size") }

  shut_down(server)
  server = start()
  if api.get("/models/{id}/report").body != report or mistakes_of(api, id) != mistakes {
    panic("the report has changed")
  }

  check_longest_file(sign_up("bo"))
  shut_down(server)
}
