// A service that trains naive Bayes classifiers from labeled files. NOTES.md lists the rules that
// must always hold, and README.md says what checks each of them.

import cores
import settings
import system
import server/account
import server/auth
import server/config
import server/http
import server/members
import server/private_rows
import server/saved_state
import ./access
import ./account_routes
import ./batch_routes
import ./classifier_routes
import ./correction_routes
import ./deleting
import ./job_queue
import ./join_code
import ./model_routes
import ./privacy
import ./receipts
import ./report_routes
import ./state { database }
import ./upload_routes

// A saved row can only be read for the team that owns it. That takes this claim and those in
// access.stet. It trusts sign-in, and doesn't hide keys, counts or what's in an index.
claim never uses private_rows.read_as except [
  access.viewer_for,
  access.writer_for,
  access.worker_for,
]

// While a join code is set, no team is created unless that request has the code. The limits in
// package.stet rule out the library's other ways to add one.
claim before members.sign_up_by_name(request, _) {
  any join_code.required() returned code {
    code is none or any account.text_in(asked, field) returned sent {
      identical(asked, request) and field == "code" and code == some(sent.bytes)
    }
  }
}

fn add_routes(edit router: http.Router<Text>) {
  account_routes.add_routes(edit router)
  upload_routes.add_routes(edit router)
  batch_routes.add_routes(edit router)
  correction_routes.add_routes(edit router)
  model_routes.add_routes(edit router)
  classifier_routes.add_routes(edit router)
  report_routes.add_routes(edit router)
  receipts.add_expiry(edit router)
  job_queue.add_workers(edit router)
  router.health("/healthz", () => true)
}

fn sign_in(request: http.SignInRequest) -> auth.SignIn<Text> {
  members.identify_caller(request, database.members())
}

// HOSTS lists the names that the server answers to, DATA is the folder for its data, and JOIN_CODE
// is what a new team has to send.
fn main() {
  system.private_file_modes()  // so that this machine's other users can't read what it saves
  host = settings.host("HOST") else "127.0.0.1"
  port = settings.port("PORT") else 8080

  http_config = http.Config {
    max_body: 65_536,
    logged_params: ["id"],  // The log shows each write's :id, so it mustn't be a secret.
  }

  // Check the settings first, since opening the data may upgrade it, and that can't be undone.
  http_config.validate(host)
  code = join_code.from_settings()
  with settings.Given = settings.give(code), saved_state.Store = database.open() {
    deleting.rewrite_journal_if_full()
    cores.each(config.core_count(port), _ => {
      http.serve(
        host,
        port,
        http_config,
        sign_in,
        http.coded_errors,
        add_routes,
        store: database.upkeep(),
      )
    })
  }
}
