// Using a trained model: classifying, its export and its top tokens.
import codec
import sha256
import server/scenarios { kill, power_loss, set_disk_fault, start }
import ../main { with_server }
import ./samples { examples, upload_with_first_label }
import ./steps { classify, is_refusal, sign_up, start_training, train, upload }

test "a message is classified the same way before and after a power failure" with scenarios {
  with_server(() => {
    ann = sign_up("ann")
    _ = upload(ann, examples)
    id = train(ann).text_at("id")
    expect classify(ann, id, "Where's my REFUND for this invoice?").text_at("label") == "billing"
    verdict = classify(ann, id, "It crashes")
    expect verdict.text_at("label") == "bug" and verdict.int_at("known_tokens") == 1

    // That's ln(2/4) + ln(4/16).
    expect verdict.json_at("scores.0") == `{"label":"bug","score":-2.079441541680}`

    power_loss()
    start([])
    expect classify(ann, id, "It crashes").body == verdict.body
    expect classify(ann, id, "x".repeat(250_000)).status() == 200
    expect classify(ann, id, "x".repeat(250_001)).status() == 400
  })
}

test "a message to classify may have a NUL byte" with scenarios {
  with_server(() => {
    ann = sign_up("ann")
    _ = upload_with_first_label(ann, "bug")
    verdict = classify(ann, train(ann).text_at("id"), "crash\u{0}app")
    expect verdict.text_at("label") == "bug" and verdict.int_at("known_tokens") == 2
  })
}

test "a pending model can't classify" with scenarios {
  with_server(() => {
    ann = sign_up("ann")
    _ = upload(ann, examples)
    set_disk_fault(:slow(1s))
    refusal = classify(ann, start_training(ann), "crashes")
    expect is_refusal(refusal, 409, "pending")
  })
}

test "a model's fingerprint is the SHA-256 of its export" with scenarios {
  with_server(() => {
    ann = sign_up("ann")
    _ = upload(ann, examples)
    shown = train(ann)
    kill()
    start([])
    exported = ann.get("/models/{shown.text_at("id")}/export")
    expect exported.int_at("labels.1.counts.crashes") == 3
    expect codec.hex(sha256.sha256(exported.bytes())) == shown.text_at("fingerprint")
  })
}

test "the top tokens download as CSV, for every label or for one" with scenarios {
  with_server(() => {
    ann = sign_up("ann")
    _ = upload(ann, examples)
    path = "/models/{train(ann).text_at("id")}/top-tokens.csv"
    whole = ann.get(path)
    expect whole.header("content-type") == "text/csv; charset=utf-8"
    expect whole.header("content-disposition").starts_with("attachment")
    expect whole.body.trim().lines().size == 1 + 3 + 4 + 4
    expect ann.get("{path}?label=bug&limit=1").body.replace(`"`, "")
      == "\u{feff}label,rank,token,count,log_probability\r\nbug,1,crashes,3,-1.386294361120\r\n"

    expect ann.get("{path}?label=praise").status() == 404
    expect ann.get("{path}?limit=0").status() == 400
  })
}
