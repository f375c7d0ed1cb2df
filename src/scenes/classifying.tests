// Using a trained model: classifying, its export and its top tokens.
import codec
import sha256
import server/scenarios { kill, power_loss, set_disk_fault, start }
import ../main { with_server }
import ./samples { examples, upload_with_first_label }
import ./steps { classify, is_refusal, rows_below, sign_up, start_training, train, upload }

test "a message is classified the same way before and after a power failure" with scenarios {
  with_server(() => {
    ann = sign_up("ann")
    _ = upload(ann, examples)
    id = train(ann).text_at("id")
    expect classify(ann, id, "Where's my REFUND for this invoice?").text_at("label") == "billing"
    verdict = classify(ann, id, "It crashes")
    expect verdict.text_at("label") == "bug" and verdict.int_at("known_tokens") == 1

    // That's ln(2/4) + ln(4/16).
    expect verdict.json_at("scores.0") == `{"label":"bug","score":-2.079441541680}`

    power_loss()
    start([])
    expect classify(ann, id, "It crashes").body == verdict.body
    expect classify(ann, id, "x".repeat(250_000)).status() == 200
    expect classify(ann, id, "x".repeat(250_001)).status() == 400
  })
}

test "a message to classify may have a NUL byte" with scenarios {
  with_server(() => {
    ann = sign_up("ann")
    _ = upload_with_first_label(ann, "bug")
    verdict = classify(ann, train(ann).text_at("id"), "crash\u{0}app")
    expect verdict.text_at("label") == "bug" and verdict.int_at("known_tokens") == 2
  })
}

test "labels that look alike stay apart, and so do a word's other spellings" with scenarios {
  with_server(() => {
    ann = sign_up("ann")
    files: List<(Str, Str)> = [
      ("spam", "iptal エラー refund"),
      ("spam\u{200d}", "x"),
      ("sp\u{430}m", "เข้าสู่ระบบ"),
    ]

    _ = upload(ann, files)
    shown = train(ann)
    expect shown.int_at("labels.size") == 3
    for at in 0..3 { expect shown.text_at("labels.{at}.label") == files[at].0 }

    id = shown.text_at("id")
    expect classify(ann, id, "IPTAL エラー refund เข้าสู่ระบบ").int_at("known_tokens") == 4
    verdict = classify(ann, id, "İptal ｴﾗｰ ｒｅｆｕｎｄ ระบบ")
    expect verdict.int_at("known_tokens") == 0 and verdict.text_at("label") == "spam"
    for at in 0..3 {
      expect verdict.json_at("scores.{at}.score") == "-1.098612288668"
    }
  })
}

test "a pending model can't classify" with scenarios {
  with_server(() => {
    ann = sign_up("ann")
    _ = upload(ann, examples)
    set_disk_fault(:slow(1s))
    refusal = classify(ann, start_training(ann), "crashes")
    expect is_refusal(refusal, 409, "pending")
  })
}

test "a model's fingerprint is the SHA-256 of its export" with scenarios {
  with_server(() => {
    ann = sign_up("ann")
    _ = upload(ann, examples)
    shown = train(ann)
    kill()
    start([])
    exported = ann.get("/models/{shown.text_at("id")}/export")
    expect exported.int_at("labels.1.counts.crashes") == 3
    expect codec.hex(sha256.sha256(exported.bytes())) == shown.text_at("fingerprint")
  })
}

test "the top tokens download as CSV, for every label or for one" with scenarios {
  with_server(() => {
    ann = sign_up("ann")
    _ = upload(ann, examples)
    path = "/models/{train(ann).text_at("id")}/top-tokens.csv"
    whole = ann.get(path)
    expect whole.header("content-type") == "text/csv; charset=utf-8"
    expect whole.header("content-disposition").starts_with("attachment")
    expect whole.body.trim().lines().size == 1 + 3 + 4 + 4
    expect ann.get("{path}?label=bug&limit=1").body.replace(`"`, "")
      == "\u{feff}label,rank,token,count,log_probability\r\nbug,1,crashes,3,-1.386294361120\r\n"

    expect ann.get("{path}?label=praise").status() == 404
    expect ann.get("{path}?limit=0").status() == 400
  })
}

test "the top tokens stop at 20 unless more are asked for, and a label may have none"
    with scenarios {
  with_server(() => {
    ann = sign_up("ann")
    _ = upload(ann, [
      ("bug", "mar12 mar12 a b c d e f g h i j k l m n o p q r s t u"),
      ("empty", "?"),
    ])
    path = "/models/{train(ann).text_at("id")}/top-tokens.csv"
    heading = "label,rank,token,count,log_probability"
    rows = rows_below(heading, ann.get(path))
    expect rows.size == 20
    expect rows[0] == "bug,1,mar12,2,-2.708050201102" and rows[19] == "bug,20,s,1,-3.113515309210"

    expect rows_below(heading, ann.get("{path}?limit=200")).size == 22
    expect ann.get("{path}?limit=201").status() == 400
    expect rows_below(heading, ann.get("{path}?label=empty")).is_empty()
    expect is_refusal(ann.get("{path}?label=Bug"), 404, "unknown_label")
  })
}
