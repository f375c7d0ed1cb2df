// The server doesn't start with a join code of under 16 bytes. A scene can't set an empty one.
import exec
import settings

fn check_refused(code: Setting) {
  program = settings.program("PROGRAM") else panic("PROGRAM isn't set")
  options = exec.Start {
    settings: [exec.EnvVar { name: "JOIN_CODE", value: code }],
    overrides: exec.any_environment(),
  }

  ended = exec.run(program, options, timeout: 30s)
  if ended.status is not :exited(2) { panic("the server didn't exit as for a bad setting") }
  if not ended.error.contains("JOIN_CODE") { panic("the error doesn't name the setting") }
  if ended.error.contains("fifteen") { panic("the error shows the code") }
}

fn main() {
  check_refused("")
  check_refused("fifteen-bytes-x")
}
