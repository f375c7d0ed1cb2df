// A report that doesn't fit in memory ends as `stopped`, and can be asked for again.
import ./helpers/client {
  naming, sign_up, start_report, start_training, upload, when_ready, when_reported,
}
import ./helpers/forms { form_of, form_of_labels, words_of }
import ./helpers/server { shut_down, start, start_with_memory }

fn main() {
  var server = start()
  api = sign_up()

  // This has a million tokens, under few enough labels to have a report.
  batch = upload(api, form_of(List.filled_by(500, at => ("label {at % 2}", words_of(at)))))
  large = when_ready(api, start_training(api, naming([batch])))
  small = when_ready(api, start_training(api, naming([upload(api, form_of_labels(0, 2))])))
  shut_down(server)

  server = start_with_memory("200M")
  start_report(api, large.id)
  if when_reported(api, large.id).failure != "stopped" { panic("the report wasn't stopped") }
  start_report(api, small.id)
  if when_reported(api, small.id).status != "ready" { panic("the queue didn't carry on") }
  shut_down(server)

  server = start()
  start_report(api, large.id)
  if when_reported(api, large.id).files != 500 { panic("the report didn't start again") }
  if when_ready(api, large.id).fingerprint != large.fingerprint { panic("the model has changed") }
  shut_down(server)
}
