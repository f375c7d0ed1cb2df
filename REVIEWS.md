# Reviews

## 2027-01-07, at 83842bd

I found one bug, which needs a small server whose memory is full. I saw no wrong answer, no lost data
and nothing that let one team see or change another's.

### Bug: on a small server that's full, a large batch can't be deleted

**Input.** Start the server with `STET_MEMORY=512M`. `ann` uploads seven batches of 9 MB, each 500
files of 18,000 bytes, and `bob` uploads three. Fourteen other teams upload batches of 0.5 MB until
they're refused, which took 470. Every team is within its quotas, and there are no models. Then `ann`
sends `DELETE /batches/:id` for each of hers, and `bob` sends `DELETE /me`.

**Right answer.** `ann` gets 204, `bob`'s files are removed, and uploads work again. Deleting is a
team's only way to make room, and NOTES.md says that all that a deleted team has is removed. README.md
warns of refusals while a job or downloads fill the memory, but here the server is idle.

**What it did.** All seven deletions got 507 `memory`: at once, a minute later, and after a restart.
`bob` got 204, but 90 seconds later the log was still saying `members.clean_up_removed is stuck … it
ran out of memory`, and uploads were still refused. `ann` could delete a batch only once other teams
had deleted 28 of their small ones. Deletions got 507 with `300M` too. With `1G` they succeeded, so a
server of the size that README.md asks for may never meet this.

### For the owner to decide

I saw each of these. None breaks a stated rule, but each could hurt a user.

- **A team's 21st login signs out its least recently used one.** A script's idle token got 401 after
  20 other logins. All of a team's people and scripts share one account, and neither README.md nor
  NOTES.md gives this limit. Nor do they say that a token lasts 30 days, as the server's log does.
- **An upload of different files with a used `idempotency-key` gets 409 `already_done`,** just as a true
  repeat does, and isn't saved. A script that reuses a key by mistake will think that it was. A
  correction or a training that reuses one gets `key_reused`.
- **The labels that are kept for older models have no quota, and slow their batch's corrections.** I
  corrected all 500 files of a batch to 100-byte labels and trained, again and again. A correction took
  12 ms in the 5th round, 24 ms in the 10th and 37 ms in the 15th. NOTES.md asks about the quota.
- **One byte makes a copy vouch for another in a report.** Two files of `zork plugh` led by under 1. With
  a newline after one of them, both led by over 1 and were right.
- **Look-alike labels split a label's files with no warning.** `spam`, `spam` with a Cyrillic `а`, and
  `spam` with U+200D after it made three labels.
- **Some files that aren't UTF-8 are accepted.** `привет` in UTF-16LE was trained on as the tokens `2`,
  `5`, `8` and `b`. Japanese in ISO-2022-JP is accepted too, even if its part names that charset, and
  README.md doesn't mention that one.
- **Thai isn't split into words.** `เข้าสู่ระบบ` is one token, so a Thai message matches only whole phrases.
- **`mar12` and `sept2` are unprotected in the top tokens,** so a spreadsheet may show them as dates.

### What I tried, on the built server

- 3,000 random uploads, corrections, trainings, deletions and checks, with 47 kills or shutdowns among
  them. All 533 checks of a model's fingerprint, scores, report and mistakes matched a separate version
  that uses exact fractions. The texts were short, so that many were copies or ties.
- Forms that are cut short, nested, encoded or inside a file. Odd labels, names, numbers, cursors and
  bodies, empty files, a model with no tokens, and cells that look like formulas.
- Another team and a stranger on every route with an id, wrong join codes, and repeated keys.
- Eight callers correcting and training at once, twelve uploads racing for the quota, and its last byte.
- Seven kills during one training, and seven during one report. A team leaving with 50 trainings queued.
- A data file that's cut short, altered or missing, a linked folder, a second server on one folder, and
  correcting the two older releases' data.
- The largest inputs: a million counts, a 31 MB export, 10 MB tokens, 4.8 million accents on one letter,
  and 40 exports at once. The slowest job was a report on 500,000 files under 500 long labels, at 43 s.
- README.md's examples, as they're written.

## 2027-01-07, a second look, at 7b19e2c

I looked where the review above didn't, and found one more bug, in a server of the size that README.md
asks for. I saw no wrong label or count, no lost data and no leak between teams. The code hasn't changed
since that review, so its bug is still open.

### Bug: a server that was running well won't start again on its own data

**Input.** Start the server with `STET_MEMORY=2G`, and sign up `ann` and `bob`. `ann` uploads one batch
of 20 files under the labels `L0` to `L19`. Each has the 4,400 Chinese characters from U+4E00 on. She
sends `POST /models` with `{}` 180 times, and waits for each. All become `ready`, and their exports come
to 127 MB, within her quota. `bob` can upload, train and log in, and no request has been refused. Then
stop the server with SIGTERM, and start it with the same settings.

**Right answer.** It starts, and serves as before. README.md says that a team at its quotas takes about
1 GB, and a training a few hundred MB more. So 2G has room to spare, and `bob` has only two tiny files.

**What it did.** It exited with code 2, on each of three tries: `the loaded data leaves no room to serve
requests within the 2048 MiB memory limit. Raise STET_MEMORY or the machine's limit to at least 2496
MiB`. Every team is shut out, and nobody can delete anything, until the operator finds more memory. The
process took 1.5 GB before the restart. With `4G` it started, took 1.7 GB, and had all 180 models.

- **With less data it starts, but refuses other teams.** Use `1500M`, files of the words `w0000` to
  `w4399`, and 120 models (106 MB of exports). All was well before the restart. After it, `bob` got 507
  for a two-word upload and for a training, and 503 for a login, while `/healthz` said 200. That was
  still so a minute later, and his uploads worked only once `ann` had deleted 16 models.
- **It depends on the vocabulary's size.** With 4,200 characters it didn't start either, nor with 2,500
  messages of 400 random Chinese characters, some far commoner than others. With 4,000 it was fine.

### For the owner to decide

I saw each of these but the last, which is plain from the routes.

- **`DELETE /me` with a wrong password gets 204, and deletes the team,** in the first ten minutes after a
  login. The password isn't needed then, but one that's sent isn't checked. Neither README.md nor
  NOTES.md says when it's needed.
- **Some ordinary spellings of a word are different tokens.** A model that knew `iptal`, `エラー` and
  `refund` knew none of Turkish `İptal`, half-width `ｴﾗｰ` and full-width `ｒｅｆｕｎｄ`, and so sent each
  to the wrong label. README.md speaks only of disguised words, and rule 9 keeps tokens as they are.
- **A repeated upload isn't told its batch's id.** README.md says to repeat a write with its key, but the
  409 `already_done` has no id. A script has to guess which of the team's batches is its own.
- **A team can't change its password, or end its other logins.** All of its people and auditors share
  the password, so the only way to shut out one who has left is to delete the team.

### What I tried, on the built server

- Filling servers of 1G to 2G with models, and then reading, logging in, deleting and restarting.
- A team with 1,000 batches, 500,000 files and 1,000 models on all of them: paging, correcting, a
  restart and leaving. Another team's trainings took under a second throughout.
- 13 kills while the log was being rewritten, and a limit on file size as a full disk, with trainings
  pending. Nothing that had been accepted was lost.
- Sixteen writes racing with one key, and a correction repeated with its key after a later one and a kill.
- Leaving during uploads and trainings, and joining again under the same name.
- 64 callers classifying the longest messages under 500 labels, which didn't hold up another team.
- Odd file names, team names and queries, 28 awkward labels in the CSV, chunked and gzipped uploads,
  10 MB of near boundaries, and millions of accents out of order.
- README.md's time for a report on 50,000 files, which took 5 seconds.
- In tests that I didn't commit: the clock going back five days between a correction and a training,
  and an hour with trainings pending, each across a restart.
