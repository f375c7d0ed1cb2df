# Notes

## Rules that must always hold
1. A model counts every file of its batches, each once. A label's token count is the number of tokens in
   that label's files, no more and no fewer, and the model's export has exactly its counts.
2. The same files give the same model, bit for bit, in whatever order they come.
3. Every smoothed log probability is finite and at most zero.
4. A message gets the label with the highest score, and a tie goes to the name that sorts first.
5. An upload, a correction, a training or a report that was accepted isn't lost, even if the server
   crashes.
6. A trained model and its ready report never change. The model's files are kept for as long as it is,
   with the labels that it was trained on, and its report is deleted with it or with its team.
7. No team can see or change another team's files, models or reports.
8. While a join code is set, no team is created without it. The code is in no reply and no log.
9. A request that sends a wrong password deletes nothing.
10. A text has the same tokens in every release, since auditors' fingerprints depend on them. Whatever an
    earlier release saved still opens, and retrains to the same fingerprint.
11. No new upload or correction saves a label or a file that README.md's limits refuse.
12. An upload is never told that it succeeded unless those very files were saved, once.
13. In a report, a file's chosen label and lead are exactly what training without its text, and then
    classifying it, would give.
14. A report counts each file once, and its JSON is the same for the same files, in any order or batches.
15. A correction changes one file's label, and nothing else that a team can see. A model that's asked for
    afterward has the same fingerprint as if the file had been uploaded with its new label.
16. The labels that are shown for a ready model's files recount to its fingerprint.
17. On an idle server, however full, a batch, a model or a team can be deleted.
18. With the same settings, the server starts again on whatever it has saved, and serves as it did.

## Other rules

### Teams
- A team is one account, which its people and scripts all log in to. There are no roles, so an auditor
  needs the team's login too.
- When a team joins, a body that can't be read counts as having no code. If none is set, a `code` is
  ignored.
- In `DELETE /me`, a `password` of `null` counts as none. One that's empty, or isn't text, is wrong.
  A body that can't be read gets 400 or 415, and deletes nothing.
- A team that's deleted loses access at once, and all that it has is removed in the background.

### Batches
- A batch with a bad file or label in it is refused whole, and a label is never rewritten to fit.
- A file may have a byte-order mark, and a message to classify may have a NUL.
- A file that's uploaded twice counts twice, since two customers can send the same message.
- Files' names and labels count toward a team's quota, along with their text.
- A correction's label is checked before its batch and number, so 400 comes before 404. A label that
  only an older upload could have gets 400, even if the file has it now.
- In `GET /batches/:id`, an empty `?model=` gets 404, and doesn't show the latest labels.

### Keys
- A team's routes share its `idempotency-key`s, so a key that another write has used gets 409
  `key_reused`. An upload's files are checked before its key, so 400 comes before 409.
- A key that an upload used before replies were kept gets `key_reused` for the rest of its day, even
  with the same files, since nothing says which files it had.
- On a full server, a deletion may not keep its key, and a repeat of it then gets 404.

### Tokens, scores and tables
- A token is a run of Unicode letters and digits, with their accents, after case folding. Invisible
  characters are dropped, and each Chinese character or hiragana is a token of its own.
- Names sort by their Unicode code points, so `Spam` comes before `bug`.
- Scores are compared as they're shown, to 12 places. So rounding can decide between two labels whose
  probabilities differ by less than about one part in 10^10 for each token of the message.
- Among a label's top tokens, those with the same count are in sorted order.
- In either CSV, a cell that a spreadsheet would run, or change as a number, such as `007`, has a `'`
  before it.

### Trainings and reports
- A batch that's named twice for a model is used once.
- One training or report runs at a time, so that it needn't share memory with another.
- One that a restart interrupts is run again. One that runs out of memory gets four tries, and is
  `stopped` after about 15 seconds.
- A training that has failed isn't run again, so ask for a new model.
- Asking for a report that's pending or ready gets 200 even while the team's queue is full, since
  nothing is queued. A model that's too large for one gets 422, whether or not the queue is full.
