// The files that several scenes train on, and the answers that they should give.
import server/scenarios { Reply, TestClient }
import ./steps { model_of, upload, upload_named }

pub const examples: [(Str, Str); 4] = [
  ("bug", "The app crashes. Crashes!"),
  ("billing", "Refund my invoice"),
  ("spam", "Win a free app"),
  ("bug", "Login crashes"),
]

// "crash" goes to `bug`, unless `first` splits that label in two.
pub fn upload_with_first_label(client: TestClient, first: Str) -> Reply {
  upload(client, [
    (first, "app crash"),
    ("bug", "app crash"),
    ("billing", "app refund"),
    ("billing", "crash refund"),
  ])
}

// Each is a name, a label and a text.
pub const seven_files: [(Str, Str, Str); 7] = [
  ("1.txt", "bug", "app crash"),
  ("2.txt", "bug", "app crash on login"),
  ("3.txt", "bug", "login crash"),
  ("4.txt", "billing", "refund my invoice"),
  ("5.txt", "billing", "invoice refund refund"),
  ("6.txt", "billing", "app login"),
  ("7.txt", "spam", "win cash"),
]

pub const fingerprint_of_seven = "387e5eb18e7b88383339a5daf1f33def352f9fed7ef0457db2f3948cb8679a79"

pub const fingerprint_with_six_as_bug =
  "01ab17162cbd36b512d36d9ce9507f4e8ac64fb31f70c1a145f1f7b65d97ee3a"

pub const report_of_seven = `{"status":"ready","files":7,"right":5,`
  + `"labels":[{"label":"billing","files":3,"right":2,"chosen":3},`
  + `{"label":"bug","files":3,"right":3,"chosen":4},`
  + `{"label":"spam","files":1,"right":0,"chosen":0}],`
  + `"confusions":[{"label":"billing","chosen":"bug","files":1},`
  + `{"label":"spam","chosen":"billing","files":1}],`
  + `"leads":[{"at_least":1,"files":4,"right":3},{"at_least":2,"files":2,"right":1},`
  + `{"at_least":5,"files":0,"right":0},{"at_least":10,"files":0,"right":0}]}`

// Returns the batch's id.
pub fn upload_seven(client: TestClient) -> Text { upload_named(client, seven_files).text_at("id") }

pub fn model_of_seven(client: TestClient) -> Text { model_of(client, upload_seven(client)) }
