# Naive Bayes Trainer

This is an HTTP service that sorts a support team's messages into categories such as billing, bug or
spam. A team uploads labeled text files, and the service trains a naive Bayes model on them in the
background, with add-one smoothing. The team can then classify new messages. The same files always give
the same model, so auditors can compare models by their fingerprints.

## Training your first model

Build the server and start it. It listens on 127.0.0.1:8080, and keeps its data in data/.

    stet build
    tmp/main

In another shell, sign up a team, upload two files as a batch, train a model and use it:

    URL=http://127.0.0.1:8080
    field() { python3 -c "import json, sys; print(json.load(sys.stdin)['$1'])"; }
    TOKEN=$(curl -s $URL/join --json '{"name": "support", "password": "a long password"}' | field token)
    api() { curl -s -H "Authorization: Bearer $TOKEN" "$@"; }

    echo 'The app crashes when I log in' > crash.txt
    echo 'Please refund my last invoice' > refund.txt
    api $URL/batches -F label=bug -F file=@crash.txt -F label=billing -F file=@refund.txt

    MODEL=$URL/models/$(api $URL/models --json '{}' | field id)
    sleep 1; api $MODEL                # "status": "ready", with a fingerprint
    api $MODEL/classify --json '{"text": "Where is my refund?"}'    # "label": "billing"
    api "$MODEL/top-tokens.csv?limit=3"
    api $MODEL/export | sha256sum      # the same fingerprint

Before you let others reach the server, read [Running a server](#running-a-server).

## What it promises

SPEC.md makes four promises, and each of them is proved:

1. **A label's token count is the total number of tokens in its files.** Splitting a text into tokens is
   only tested.
2. **The same files, in any order, give an identical model,** with the same fingerprint, or else break the
   same limit. That assumes that the server's memory doesn't run out.
3. **Every smoothed log probability is finite and at most zero.**
4. **A message gets the label with the highest score, and a tie goes to the name that sorts first.** A
   score adds up rounded logarithms, so if two labels are very nearly tied, the less likely may win.

It's also proved that no team can change another's data. It's only tested that valid requests are
accepted, that replies show what the proved functions return, and that accepted work survives a crash.
[The last section](#whats-proved-and-whats-only-tested) has the rest. These run the proofs and the tests,
and each takes several minutes the first time:

    stet prove --thorough
    stet test --thorough --scripts

## Reading a report

Classifying a model's own files flatters it. A report judges each file by the model that the other
files would give. Every file with the same text is left out with it, so copies can't vouch for each
other. **Near copies still flatter it,** since texts that differ by even one byte, such as a signature or
a capital letter, do vouch for each other.

    api -X POST $MODEL/report          # "status": "pending"
    sleep 1; api $MODEL/report
    api $MODEL/mistakes.csv

For a model of seven files, that might be:

    {"status": "ready", "files": 7, "right": 5,
     "labels": [{"label": "billing", "files": 3, "right": 2, "chosen": 3},
                {"label": "bug", "files": 3, "right": 3, "chosen": 4},
                {"label": "spam", "files": 1, "right": 0, "chosen": 0}],
     "confusions": [{"label": "billing", "chosen": "bug", "files": 1},
                    {"label": "spam", "chosen": "billing", "files": 1}],
     "leads": [{"at_least": 1, "files": 4, "right": 3}, {"at_least": 2, "files": 2, "right": 1},
               {"at_least": 5, "files": 0, "right": 0}, {"at_least": 10, "files": 0, "right": 0}]}

    batch,file,name,label,chosen,lead
    06647b9d…,6,6.txt,billing,bug,2.352363399536
    06647b9d…,7,7.txt,spam,billing,0.000000000000

- `files` and `right` say that 5 of the 7 went to their own label.
- In `labels`, all 3 `bug` files were right, but 4 files went to `bug`. A label with only one text, as
  `spam` has, is never right, since it's gone once that text is left out.
- `confusions` has the 100 commonest kinds of mistake. Here one `billing` file went to `bug`.
- A file's lead is its best score minus the next, or 0 if only one label is left. In `leads`, 4 files
  led by at least 1, and 3 of those were right. Pick a step that's right often enough, and hand a
  message to a person when its first two scores are closer than that.
- The CSV has up to 1,000 wrong files, with the greatest lead first, since that's the likeliest to be
  mislabeled. `file` is its number in its batch, from 1.

A model has one report, which never changes once it's ready. If all of its files have one text, the
report fails with `too_few_texts`. A report that has failed can be asked for again.

## Correcting a label

Name the file by its batch and its number, as the table of mistakes does. Then train again:

    BATCH=$(api $URL/batches -F label=spam -F file=@crash.txt | field id)
    api -X PATCH $URL/batches/$BATCH/files/1 --json '{"label": "bug"}'    # "label": "bug"
    MODEL=$URL/models/$(api $URL/models --json '{}' | field id)
    sleep 1; api $MODEL                # the fingerprint that uploading it as bug would give

A correction starts no training, and only reaches the models that you ask for afterward. An earlier
model keeps the labels that it was asked for with, even if it's still pending, and so do its report and
its table of mistakes. To recount a model, ask for each of its batches with those labels:

    api "$URL/batches/$BATCH?model=${MODEL##*/}"

## Repeating an upload

Give an upload an `idempotency-key` header, and it's safe to send again if you get no answer. For a day,
even across restarts:
- The same names, labels and contents, in the same order, get the first reply again, and save nothing.
  That's so even if the batch has been corrected or deleted since.
- Any other upload under that key gets 409 `key_reused`, and saves nothing.

Each team has its own keys, and an upload that's refused doesn't use one up.

## Routes

Every route but `/join`, `/login` and `/healthz` needs a team's token, as in the examples.

| Route | What it does |
|-|-|
| `POST /join`, `POST /login` | Take a team's `name` and `password`, and return a `token`. Joining also takes the `code`, if one is set |
| `POST /logout` | Ends the session |
| `DELETE /me` | Takes the team's `password`, and deletes the team and all that it has. For ten minutes after a login, the password may be left out. One that's sent has to be right, or it gets 403 `bad_password` |
| `POST /batches` | Saves a multipart form of UTF-8 files. The nth `label` field goes with the nth file |
| `GET /batches/:id` | Lists a batch's files, with their latest labels and SHA-256 hashes. With `?model=`, it has the labels that that model was asked for with, or gets 404 unless the team has that model and it uses the batch |
| `PATCH /batches/:id/files/:number` | Takes `{"label": …}`, gives it to the file with that number, from 1, and returns the file |
| `DELETE /batches/:id` | Deletes a batch, or gets 409 while a model uses it |
| `POST /models` | Starts training on `{"batches": [ids]}`, or on all of the team's for `{}` |
| `GET /models/:id` | Shows its `status` (`pending`, `ready` or `failed`), fingerprint and labels' totals |
| `DELETE /models/:id` | Deletes a model and its report, even if either is pending |
| `GET /batches`, `GET /models` | List them, newest first. Pass a page's `next` as `?from=`, and a `?limit=` up to 200 |
| `POST /models/:id/classify` | Takes `{"text": …}`, and returns its `label` and every label's score, best first |
| `GET /models/:id/top-tokens.csv` | Downloads each label's 20 most frequent tokens. Takes `?label=`, and `?limit=` up to 200 |
| `GET /models/:id/export` | Returns all of the model's counts. The fingerprint is the SHA-256 of these bytes |
| `POST /models/:id/report` | Starts the model's report, with 202. If that's already pending or ready, gets 200 with its `status` |
| `GET /models/:id/report` | Shows its `status`, and the results once it's `ready`. Gets 404 `no_report` until it's asked for |
| `GET /models/:id/mistakes.csv` | Downloads the files that it got wrong. Gets 404 `no_report` too, or 409 `pending` or `report_failed` |
| `GET /healthz` | Says that the server is up |

Scores and log probabilities are natural logarithms, to 12 places.

## Limits

| Limit | Past it |
|-|-|
| A login's token lasts 30 days | 401 |
| A team has at most 20 logins at once | A 21st ends the least recently used one |
| An upload is at most 500 files and 10 MB | 413 |
| A label is 1 to 100 bytes in Unicode's composed form (NFC), with no control or invisible characters and no spaces at its ends. U+200C, U+200D and U+FE00 to U+FE0F are allowed anywhere but first | 400 `bad_label` |
| A file's name is at most 1,000 bytes | 400 `bad_name` |
| A file is UTF-8, with no NUL byte | 400 `not_text` |
| A message is at most 250,000 bytes | 400 |
| A team keeps at most 1,000 batches, 64 MB of files and 1,000 models | 409 |
| A team has at most 2,000 trainings and reports queued, counting those of models that it has deleted | 429 |
| A model has at most 500 labels | Its `failure` is `too_many_labels` |
| A model has at most a million counts (one for each token of each label), and a 32 MB export | Its `failure` is `too_large` |
| A team's models' exports come to at most 128 MB | Its `failure` is `over_quota` |
| For a report, a model's (files + tokens) × labels is at most 250 million | 422 `too_large` |
| A training or a report has to fit in the server's memory | Its `failure` is `stopped` |

A corrected file counts toward the 64 MB with its latest label. A team's password can't be changed.

### Text that may surprise you

- Labels are compared exactly, so look-alikes are separate labels. `spam` with a Cyrillic `а` isn't
  `spam`, and nor is `Spam`, or `spam` followed by U+200D.
- UTF-16 with no byte-order mark is recognized by its NUL bytes. A file with none, such as one Russian
  word with no space or line ending, can still be misread as UTF-8. So is any other encoding that happens
  to be valid UTF-8, such as ISO-2022-JP.
- Thai isn't split into words, so only whole phrases match. Turkish `İptal`, half-width `ｴﾗｰ` and
  full-width `ｒｅｆｕｎｄ` don't match their usual spellings, `iptal`, `エラー` and `refund`.
- A word can be disguised by look-alike letters, or by an invisible character before its accent, which
  make it another token. Tokens stay as they are, so that auditors' fingerprints don't change.
- The CSVs don't protect cells that look like dates, so a spreadsheet may show `mar12` as one.

## Running a server

Set `HOST` and `PORT` to say where it listens, and `DATA` to say where it keeps its data. It may use as
much memory as `STET_MEMORY` says, such as `4G`, or else the machine's.

**Set `JOIN_CODE` whenever others can reach the server.** Without it anyone may sign up, and each
team may take up to 3 GB of memory. With it, `POST /join` needs a `code` field that equals it, or gets
403 `bad_code`. Teams that have already joined log in as before. The server won't start with a code
of under 16 bytes. Wrong guesses aren't limited, so use a random one, as from `openssl rand -hex 16`.

### How much memory and time it needs

All data is held in memory, and can fill only three quarters of it, so **allow 4 GB for each team that may
reach its quotas.** Leave room for the jobs too.

- A team at its quotas takes up to 3 GB, before or after a restart. Up to 1.9 GB of that is its models'
  counts, if its tokens are very short. The rest is its files, reports, corrections and a day's keys.
- A saved report takes up to about 300 KB, which no quota counts, so 1,000 come to 300 MB.
- A corrected file's earlier labels are kept for its models. No quota counts them, and they aren't in the
  3 GB. A file has at most one for each model that there was when it was last corrected.
- The largest training takes a few hundred MB more, and from one second for ASCII text to six for the
  costliest Unicode.
- Making a report takes about as much memory as training. It takes under ten seconds for 50,000 files of
  200 tokens under 20 labels, and about half a minute for 500,000 files under 500 labels. Other jobs wait
  meanwhile.
- Starting takes up to 150 MB more, while the largest model is read.

### When its memory is full

- While a job or a burst of downloads has filled the memory, any team's request may be refused, or stopped
  with 500. A write may also be stopped while a nearly full server rewrites its data on disk.
- A write that's stopped may have been saved, so give each write an `idempotency-key` header, and repeat
  it with the same key.
- Once saved data fills three quarters of the memory, writes that add more get 507 or 503.
- With `STET_MEMORY` under 112M, a full server also refuses logins, with 503.
- While the server is idle you can still delete a batch, a model or a team, however full it is.

## What's proved, and what's only tested

This adds to [the four promises](#what-it-promises). A rule that's proved holds for every input. One that's
checked is tested by the server as it runs, which refuses whatever would break it. The proofs would allow
a refusal or a panic, so it's only tested that a valid request is accepted, and that a training or a report
that's within the limits gets its result.

### Uploads

**Proved:**
- An upload is read as all of its files, each with its own label. That the route saves these is only
  tested.
- A new batch is saved only if its files and labels pass the checks for NUL bytes, invisible characters
  and NFC. That those checks refuse the right things is only tested.

**Checked:** An upload's reply is kept for its key only by the change that saves its batch.

**Only tested:** An upload under a used key gets the first reply if it has the same files, and
`key_reused` if not, despite restarts, deletions and other uploads at the same time.

### Training

**Proved:**
- A label's count of each token, its count of files and the vocabulary's size are exact.
- A request for a model chooses just the batches that it names, or all of the team's. That the route saves
  these is only tested. A new model is pending, and lists each of its batches once.
- A training reads every file of the model's batches once, and no others. If it gives a model, that
  has those files' counts and the fingerprint of its own export. It's saved as it was built, unless
  the team has no room for it. It's `stopped` only after four failed tries. That the job queue counts
  the tries, and passes a training's outcome on to be saved, is only tested.
- A training or a report is queued only if its team has fewer than 2,000 jobs in the queue.
- An export is JSON that has exactly the model's counts, with its labels and tokens in sorted order.
  That its fingerprint is the SHA-256 of those bytes is only tested.

**Only tested:**
- Tokens match a plain version, for every character and for mixes of the tricky ones. A digest of
  every character's tokens shows if a release would change them.
- Teams take turns at trainings and reports.

### Classifying

**Proved:**
- The logarithm of each count is within about 2e-11 of the true one, and a larger count always has a
  larger logarithm. That takes the constant for ln 2 on trust, and tests check it.
- Each label is scored once. Its score is ln(its share of the files), plus the smoothed log
  probability of each of the message's tokens that the model has seen. Those are rounded, so a score's
  error grows with the message's length, and its last places may be wrong.
- Working out a smoothed log probability can't fail. Scoring can't overflow or panic, if the model has a
  label and the message has at most 400,000 tokens.

**Checked:**
- A model has at most a billion files, and no smoothed probability has a denominator over a billion.
  That's checked when it's trained or loaded, and the quotas keep it far below.
- A model that classifies has a label, and the message has at most 400,000 tokens. A request can't
  break either, since a batch has a file and a text has no more tokens than bytes, which is tested.

**Only tested:** Probabilities that are equal get equal scores, so labels match a version that uses exact
fractions.

### Reports

**Proved,** provided that a model's files keep the labels that it was trained on (see Corrections, below):
- A file's chosen label and lead are those that a model trained without its text would give, however
  long it is. If it's short enough to be a message, they're just what classifying it returns.
- Each file is counted once: the labels' `files`, and their `chosen`, add up to the number of files.
  Every count in `right`, `labels`, `confusions` and `leads` is exact. Which confusions are shown is
  only tested.
- The same files in any order give the same counts and confusions. Writing those as JSON is only tested.
- A report is made from its model and every file of that model's batches. It fails with `too_few_texts`
  if they all have one text, and not otherwise. That the job queue passes the outcome on to be saved is
  only tested.
- Saving a report changes no model, no uploaded file and no other report.

**Only tested:** The table of mistakes has the right rows, in the right order, with each file's batch and
number, and the label that its model was trained on.

### Corrections

**Proved:**
- A correction gives its file the new label, and changes no other file, model or report. One for a file
  that the team doesn't have is refused. That the route saves this, and the batch then shows it, is only
  tested.
- A model that's asked for afterward is trained on the same labels and texts as if the files had been
  uploaded with their latest labels, and so has the same fingerprint.
- Each earlier model of the batch keeps the label that it had. Finding those models is only tested.
- A batch is shown for a model only if that uses it, and then with just the labels that the model's
  training reads. That the route passes on `?model=`, and that a recount gives the fingerprint, is only
  tested.

**Checked:** A correction is refused if its label is one that an upload couldn't have, or if it would
change the labels of a model that has already been asked for.

**Only tested:**
- The ids of models and corrections are in the right order. The service tells by them which came first.
- The quota counts each file's latest label.

### Teams

**Proved:**
- No route or job changes another team's batches, corrections, models, reports or records of keys. That
  takes the store's own code on trust, and is also checked at every change.
- What a team is told when it reads a batch, a model or a report by its id, even in a refusal, doesn't
  depend on another team's data. That trusts sign-in, and each route to pass on the real caller. It says
  nothing of timing, and the lists and the replies to writes are only tested.
- While the server has a join code, a team is created only by a request whose `code` equals it. That
  takes the library's reading of the field on trust. That `JOIN_CODE` becomes that code is only tested.

**Only tested:**
- A missing or wrong join code gets the same answer whatever the name and password are, and the code
  appears in no reply, log or saved file.
- A team is deleted only with its own password, or with none in the ten minutes after a login.

### Stored data

**Proved,** taking the store's own code on trust, and also checked at every change:
- No route or job edits an uploaded file's name or text, a finished model or a ready report, or changes
  which batches a model uses.
- Deleting a batch deletes its corrections, and deleting a model deletes its report.

**Checked:** A change is refused if it deletes a batch that a model uses, or takes a team past 1,000
batches, 64 MB of files or 1,000 models. So is one that removes more than five batches, models and reports
at once, which could keep other teams waiting.

**Only tested:**
- A batch, a correction, a model or a report stays until its team deletes or replaces it.
- A batch that was saved with a label or a file that's now refused still opens, and trains as it did.
- A model that was saved before there were reports can have one, and old batches can be corrected.

### Crashes and full memory

**Only tested:**
- Accepted uploads and trainings survive crashes, power failures, a full disk and an orderly shutdown.
- A correction that got 200 survives crashes, power failures and disk faults.
- Accepted reports survive crashes and disk faults, and one that runs out of memory ends as `stopped`.
- A training that runs out of memory, as it's built or saved, ends as `stopped`, and the server
  carries on. One that fits gives a model, despite another team's trainings or a burst of its
  downloads. Requests that keep the memory full through all four tries would still stop it.
- A restart needs no more memory for the saved data, whichever kind has filled the server.
- On a server that's full and idle, deleting a batch, a model or a team succeeds at its first try.
- With memory to spare, writes succeed at their first try while another team's trainings and
  reports run.
- A write that's stopped for want of memory, and repeated with its key, is done exactly once.
