# Reviews

## 2027-01-07, at 83842bd

I found one bug, which needs a small server whose memory is full. I saw no wrong answer, no lost data
and nothing that let one team see or change another's.

### Bug: on a small server that's full, a large batch can't be deleted

**Input.** Start the server with `STET_MEMORY=512M`. `ann` uploads seven batches of 9 MB, each 500
files of 18,000 bytes, and `bob` uploads three. Fourteen other teams upload batches of 0.5 MB until
they're refused, which took 470. Every team is within its quotas, and there are no models. Then `ann`
sends `DELETE /batches/:id` for each of hers, and `bob` sends `DELETE /me`.

**Right answer.** `ann` gets 204, `bob`'s files are removed, and uploads work again. Deleting is a
team's only way to make room, and NOTES.md says that all that a deleted team has is removed. README.md
warns of refusals while a job or downloads fill the memory, but here the server is idle.

**What it did.** All seven deletions got 507 `memory`: at once, a minute later, and after a restart.
`bob` got 204, but 90 seconds later the log was still saying `members.clean_up_removed is stuck … it
ran out of memory`, and uploads were still refused. `ann` could delete a batch only once other teams
had deleted 28 of their small ones. Deletions got 507 with `300M` too. With `1G` they succeeded, so a
server of the size that README.md asks for may never meet this.

### For the owner to decide

I saw each of these. None breaks a stated rule, but each could hurt a user.

- **A team's 21st login signs out its least recently used one.** A script's idle token got 401 after
  20 other logins. All of a team's people and scripts share one account, and neither README.md nor
  NOTES.md gives this limit. Nor do they say that a token lasts 30 days, as the server's log does.
- **An upload of different files with a used `idempotency-key` gets 409 `already_done`,** just as a true
  repeat does, and isn't saved. A script that reuses a key by mistake will think that it was. A
  correction or a training that reuses one gets `key_reused`.
- **The labels that are kept for older models have no quota, and slow their batch's corrections.** I
  corrected all 500 files of a batch to 100-byte labels and trained, again and again. A correction took
  12 ms in the 5th round, 24 ms in the 10th and 37 ms in the 15th. NOTES.md asks about the quota.
- **One byte makes a copy vouch for another in a report.** Two files of `zork plugh` led by under 1. With
  a newline after one of them, both led by over 1 and were right.
- **Look-alike labels split a label's files with no warning.** `spam`, `spam` with a Cyrillic `а`, and
  `spam` with U+200D after it made three labels.
- **Some files that aren't UTF-8 are accepted.** `привет` in UTF-16LE was trained on as the tokens `2`,
  `5`, `8` and `b`. Japanese in ISO-2022-JP is accepted too, even if its part names that charset, and
  README.md doesn't mention that one.
- **Thai isn't split into words.** `เข้าสู่ระบบ` is one token, so a Thai message matches only whole phrases.
- **`mar12` and `sept2` are unprotected in the top tokens,** so a spreadsheet may show them as dates.

### What I tried, on the built server

- 3,000 random uploads, corrections, trainings, deletions and checks, with 47 kills or shutdowns among
  them. All 533 checks of a model's fingerprint, scores, report and mistakes matched a separate version
  that uses exact fractions. The texts were short, so that many were copies or ties.
- Forms that are cut short, nested, encoded or inside a file. Odd labels, names, numbers, cursors and
  bodies, empty files, a model with no tokens, and cells that look like formulas.
- Another team and a stranger on every route with an id, wrong join codes, and repeated keys.
- Eight callers correcting and training at once, twelve uploads racing for the quota, and its last byte.
- Seven kills during one training, and seven during one report. A team leaving with 50 trainings queued.
- A data file that's cut short, altered or missing, a linked folder, a second server on one folder, and
  correcting the two older releases' data.
- The largest inputs: a million counts, a 31 MB export, 10 MB tokens, 4.8 million accents on one letter,
  and 40 exports at once. The slowest job was a report on 500,000 files under 500 long labels, at 43 s.
- README.md's examples, as they're written.
