// A model from before there were reports can have one. old_stores/before_reports/ is what that
// program had saved when it was killed: a batch of seven files, and nine models of it, the last of
// which was still in the queue. Today's program can't write it again.
import ./helpers/client { correct, log_in, mistakes_of, start_report, when_ready, when_reported }
import ./helpers/server { shut_down, start_on }

const old_store = embed "old_stores/before_reports/"
const batch_id = "06647b9d0a12b01620d99e9ab421fb1a"
const trained_id = "06647b9d0a1a808a9e72c27811d5f295"
const queued_id = "06647b9d0b08c969183c2ae54cbebc35"
const fingerprint = "387e5eb18e7b88383339a5daf1f33def352f9fed7ef0457db2f3948cb8679a79"

const report = `{"status":"ready","files":7,"right":5,`
  + `"labels":[{"label":"billing","files":3,"right":2,"chosen":3},`
  + `{"label":"bug","files":3,"right":3,"chosen":4},`
  + `{"label":"spam","files":1,"right":0,"chosen":0}],`
  + `"confusions":[{"label":"billing","chosen":"bug","files":1},`
  + `{"label":"spam","chosen":"billing","files":1}],`
  + `"leads":[{"at_least":1,"files":4,"right":3},{"at_least":2,"files":2,"right":1},`
  + `{"at_least":5,"files":0,"right":0},{"at_least":10,"files":0,"right":0}]}`

fn main() {
  started_at = Clock.now()
  server = start_on(old_store)
  api = log_in()
  if not (when_ready(api, queued_id).finished_at is some(at) and at >= started_at) {
    panic("no training was left in the queue")
  }

  // These models came first, so their reports don't see this.
  if correct(api, batch_id, 6, "bug") != 200 { panic("an old file wasn't corrected") }

  for id in [trained_id, queued_id] {
    start_report(api, id)
    _ = when_reported(api, id)
    if api.get("/models/{id}/report").text() != report { panic("the report is wrong") }
    if mistakes_of(api, id) != [
      "{batch_id},6,'=6.txt,billing,bug,2.352363399536",
      "{batch_id},7,7.txt,spam,billing,0.000000000000",
    ] {
      panic("the mistakes are wrong")
    }

    if when_ready(api, id).fingerprint != fingerprint { panic("the fingerprint has changed") }
  }

  shut_down(server)
}
