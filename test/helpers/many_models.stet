// What the two scripts on restarting with many models share.
import tasks
import ./client { log_in, models_of, sign_up, start_training, upload, when_ready }
import ./forms { form_of }
import ./server { restart, shut_down, start_with_memory }

// Ann trains this many models, on 20 labels that each have `text`. Bob can still work after a
// restart.
pub fn check_restart(memory: Setting, text: Str, model_count: Int, fingerprint: Str) {
  var server = start_with_memory(memory)
  (ann, _) = (sign_up("ann"), sign_up("bob"))
  _ = upload(ann, form_of(List.filled_by(20, at => ("L{at}", copy text))))
  for _ in 0..model_count { _ = when_ready(ann, start_training(ann)) }

  server = restart(server, memory)
  for pause in [0s, 20s] {
    _ = tasks.sleep(pause)
    bob = log_in("bob")
    _ = upload(bob, form_of([("bug", "two words")]))
    _ = when_ready(bob, start_training(bob))
  }

  if models_of(ann).count(model => model.fingerprint == fingerprint) != model_count {
    panic("a model was lost or changed")
  }

  shut_down(server)
}
