# Naive Bayes Trainer

An HTTP service that sorts messages into categories such as billing, bug or spam. A team uploads
labeled text files, and the service trains a naive Bayes model on them in the background, with
add-one smoothing. The same files always give the same model, so auditors can compare fingerprints.

## Running it

    stet build
    tmp/main

It listens on 127.0.0.1:8080 and keeps its data in data/. Set `HOST`, `PORT` and `DATA` to change
those. Anyone who can reach it can sign up a team.

    URL=http://127.0.0.1:8080
    field() { python3 -c "import json, sys; print(json.load(sys.stdin)['$1'])"; }
    TOKEN=$(curl -s $URL/join --json '{"name": "support", "password": "a long password"}' | field token)
    api() { curl -s -H "Authorization: Bearer $TOKEN" "$@"; }

    echo 'The app crashes when I log in' > crash.txt
    echo 'Please refund my last invoice' > refund.txt
    api $URL/batches -F label=bug -F file=@crash.txt -F label=billing -F file=@refund.txt

    MODEL=$URL/models/$(api $URL/models --json '{}' | field id)
    sleep 1; api $MODEL                # "status": "ready", with a fingerprint
    api $MODEL/classify --json '{"text": "Where is my refund?"}'    # "label": "billing"
    api "$MODEL/top-tokens.csv?limit=3"
    api $MODEL/export | sha256sum      # the same fingerprint

## Routes

| Route | What it does |
|-|-|
| `POST /join`, `POST /login` | Take a team's `name` and `password`, and return a `token` |
| `POST /logout`, `DELETE /me` | End the session, or delete the team and all that it has |
| `POST /batches` | Saves a multipart form of UTF-8 files. The nth `label` field goes with the nth file |
| `GET /batches/:id` | Lists a batch's files, with their labels and SHA-256 hashes |
| `DELETE /batches/:id` | Deletes a batch, or gets 409 while a model uses it |
| `POST /models` | Starts training on `{"batches": [ids]}`, or on all of the team's for `{}` |
| `GET /models/:id` | Shows its `status` (`pending`, `ready` or `failed`), fingerprint and labels' totals |
| `DELETE /models/:id` | Deletes a model, even a pending one |
| `GET /batches`, `GET /models` | List them, newest first. Pass a page's `next` as `?from=`, and a `?limit=` up to 200 |
| `POST /models/:id/classify` | Takes `{"text": …}`, and returns its `label` and every label's score, best first |
| `GET /models/:id/top-tokens.csv` | Downloads each label's 20 most frequent tokens. Takes `?label=`, and `?limit=` up to 200 |
| `GET /models/:id/export` | Returns all of the model's counts. The fingerprint is the SHA-256 of these bytes |
| `GET /healthz` | Says that the server is up |

Scores and log probabilities are natural logarithms, to 12 places.

## Limits

| Limit | Past it |
|-|-|
| An upload is at most 500 files and 10 MB | 413 |
| A message is at most 250,000 bytes | 400 |
| A team keeps at most 1,000 batches, 64 MB of files and 1,000 models | 409 |
| A model has at most 500 labels | Its `failure` is `too_many_labels` |
| A model has at most a million counts (one for each token of each label), and a 32 MB export | `too_large` |
| A team's models' exports come to at most 128 MB | `over_quota` |
| A training has to fit in the server's memory | `stopped` |

All data is held in memory. At these limits a training takes about a second and a few hundred MB.

## What's proved, and what isn't

**Proved**, of the functions that train and classify:
- A label's token count is the total number of tokens in its files. Its count of each token, and of
  its files, is exact too. Splitting a text into tokens is only tested.
- The same files in any order give an identical model. Gathering the files from their batches, and
  writing the export and its fingerprint, are only tested.
- Every label is scored. The one that's chosen has the highest score, and of those that tie, the
  first name. The scores themselves, and the size of the vocabulary, are only tested.

**Checked as it runs:**
- A log probability is a decimal, so it can't be infinite or NaN, and each one is checked to be at
  most zero.
- Every change to the data is refused if it touches another team's rows, edits a batch or a finished
  model, or deletes a batch that a model uses.

**Only tested:**
- Labels and scores match a plain version that uses exact fractions, including its ties.
- Accepted uploads and trainings survive crashes, power failures and a full disk.
- Teams take turns at training, and no route shows one team's data to another.
