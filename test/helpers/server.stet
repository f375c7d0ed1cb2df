// Starts and stops the built server.
import exec
import io
import settings

// Starts the server, and waits until it says that it's ready.
pub fn start(variables: List<exec.EnvVar> = [], log: exec.Stdio = :inherit) -> exec.Child {
  program = settings.program("PROGRAM") else panic("PROGRAM isn't set")
  options = exec.Start {
    output: :pipe,
    error: log,
    settings: variables,
    overrides: exec.any_environment(),
  }

  :started(server) = exec.start(program, options) else panic("the server didn't start")
  if Exec.stream(server, :output)?.next() is none { panic("the server didn't start") }
  server
}

pub fn start_with_memory(limit: Setting, log: exec.Stdio = :inherit) -> exec.Child {
  start([exec.EnvVar { name: "STET_MEMORY", value: limit }], log)
}

// Starts it on an embedded folder of old_stores/, which an earlier release saved.
pub fn start_on(old_store: [(Str, [u8])]) -> exec.Child {
  io.make_folders("data")
  for (name, bytes) in old_store { io.save("data/{name}", bytes) }
  start()
}

pub fn restart(take server: exec.Child, limit: Setting) -> exec.Child {
  shut_down(server)
  start_with_memory(limit)
}

// Stops the server, so that the next one starts with no data.
pub fn discard(take server: exec.Child) {
  shut_down(server)
  io.remove_tree("data")
}

pub fn shut_down(take server: exec.Child) {
  if exec.stop(server, :term, 30s) is not :exited(0) { panic("the server didn't stop cleanly") }
}
