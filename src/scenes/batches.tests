// Uploading, listing, showing and deleting batches.
import multipart
import tasks
import server/scenarios { Reply, TestClient, anonymous, stored_rows }
import ../main { with_server }
import ./samples { fingerprint_of_seven, seven_files, upload_with_first_label }
import ./steps { batch_count, classify, file, is_refusal, label, post_form, sign_up, train, upload }

test "many labeled files are saved as one batch" with scenarios {
  with_server(() => {
    reply = upload(sign_up("ann"), [("bug", "It crashed"), ("spam", "Win"), ("bug", "")])
    expect reply.status() == 201
    expect reply.int_at("file_count") == 3 and reply.int_at("bytes") == 13
    expect stored_rows("batches").size == 1
  })
}

test "a form may have all of its files before their labels" with scenarios {
  with_server(() => {
    ann = sign_up("ann")
    files = seven_files.map(((name, _, text)) => file(text, name))
    reply = post_form(ann, files + seven_files.map(((_, category, _)) => label(category)))
    expect reply.status() == 201
    expect reply.int_at("file_count") == 7 and reply.int_at("bytes") == 93
    expect train(ann).text_at("fingerprint") == fingerprint_of_seven
  })
}

test "a batch with any fault in it is refused whole" with scenarios {
  with_server(() => {
    ann = sign_up("ann")
    long = "x".repeat(1_001)
    cases: List<(Str, List<multipart.Part>)> = [
      ("no_files", [label("bug")]),
      ("unpaired_labels", [label("bug"), file("a"), file("b")]),
      ("unpaired_labels", [label("bug"), file("a"), label("spam")]),
      ("bad_field", [label("bug"), file("a"), :field("file", "b")]),
      ("not_text", [label("bug"), file("a"), label("bug"), file([0xff])]),
      ("bad_name", [label("bug"), file("a", long)]),
      ("bad_label", [label(""), file("a")]),
      ("bad_label", [label("bug "), file("a")]),
      ("bad_label", [label("a\nb"), file("a")]),
      ("bad_label", [label(long[..101]), file("a")]),
    ]

    for (code, parts) in cases {
      reply = post_form(ann, parts)
      expect is_refusal(reply, 400, code)
    }

    too_many = List.filled(501, ("bug"[..], "a"[..]))
    expect upload(ann, too_many).status() == 413
    expect upload(anonymous(), [("bug", "a")]).status() == 401
    expect stored_rows("batches").is_empty()
  })
}

test "a byte-order mark can't split a label in two" with scenarios {
  with_server(() => {
    ann = sign_up("ann")
    refusal = upload_with_first_label(ann, "\u{feff}bug")
    expect is_refusal(refusal, 400, "bad_label") and refusal.contains("Label 1 ")
    expect batch_count(ann) == 0

    expect upload_with_first_label(ann, "bug").status() == 201
    verdict = classify(ann, train(ann).text_at("id"), "crash")
    expect verdict.text_at("label") == "bug"
    expect verdict.json_at("scores.0") == `{"label":"bug","score":-1.540445040947}`
    expect verdict.json_at("scores.1") == `{"label":"billing","score":-1.945910149055}`
  })
}

test "a label that could have a twin is refused, with its number and its fault" with scenarios {
  with_server(() => {
    ann = sign_up("ann")
    cases: List<(Str, Str)> = [
      ("\u{200b}", "Label 2 begins with an invisible character"),
      ("bug\u{200b}", "Label 2 has an invisible character"),
      ("bil\u{ad}ling", "Label 2 has an invisible character"),
      ("\u{200d}bug", "Label 2 begins with an invisible character"),
      ("cafe\u{301}", "Label 2 isn't in Unicode's composed form"),
    ]

    for (name, message) in cases {
      refusal = upload(ann, [("bug", "a"), (name, "b")])
      expect is_refusal(refusal, 400, "bad_label") and refusal.contains(message)
    }

    expect stored_rows("batches").is_empty()
  })
}

test "a label with an accent, an emoji or a Persian joiner is kept as it was sent" with scenarios {
  with_server(() => {
    ann = sign_up("ann")
    persian = "\u{646}\u{627}\u{645}\u{647}\u{200c}\u{647}\u{627}"
    for name in ["caf\u{e9}", "love\u{2764}\u{fe0f}", persian] {
      batch = upload(ann, [(name, "a")]).text_at("id")
      expect ann.get("/batches/{batch}").text_at("files.0.label") == name
    }
  })
}

test "a file in UTF-16 is refused, even with no byte-order mark" with scenarios {
  with_server(() => {
    ann = sign_up("ann")
    utf16 = "a\u{0}p\u{0}p\u{0} \u{0}c\u{0}r\u{0}a\u{0}s\u{0}h\u{0}"
    refusal = upload(ann, [("billing", "refund"), ("bug", utf16)])
    expect is_refusal(refusal, 400, "not_text") and refusal.contains("File 2 ")
    expect stored_rows("batches").is_empty()
    expect upload(ann, [("bug", "\u{feff}app crash")]).status() == 201
  })
}

// Uploads one file, padded so that the request's body has exactly this size.
fn upload_of_size(client: TestClient, size: Int) -> Reply {
  framing = multipart.encode([label("bug"), file("")]) catch _ { panic("it's well formed") }
  upload(client, [("bug", "x".repeat(size - framing.body.size))])
}

test "an upload may be 10 MB, and no more" with scenarios {
  set_time_limit(120s)
  with_server(() => {
    ann = sign_up("ann")
    expect upload_of_size(ann, 10_000_001).status() == 413
    expect stored_rows("batches").is_empty()
    expect upload_of_size(ann, 10_000_000).status() == 201
    expect upload(ann, List.filled(500, ("bug"[..], "a"[..]))).int_at("file_count") == 500
  })
}

test "batches are listed newest first, shown and deleted" with scenarios {
  with_server(() => {
    ann = sign_up("ann")
    older = upload(ann, [("bug", "abc"), ("spam", "")]).text_at("id")
    newer = upload(ann, [("bug", "x")]).text_at("id")
    first_page = ann.get("/batches?limit=1")
    expect first_page.text_at("batches.0.id") == newer
    expect ann.get("/batches?from={first_page.text_at("next")}").text_at("batches.0.id") == older

    shown = ann.get("/batches/{older}")
    expect shown.text_at("files.0.label") == "bug" and shown.text_at("files.1.label") == "spam"
    expect shown.text_at("files.0.sha256")
      == "ba7816bf8f01cfea414140de5dae2223b00361a396177a9cb410ff61f20015ad"

    statuses = simulate(only: [], () => {
      tasks.map_index(2, _ => ann.delete("/batches/{older}").status())
    })

    expect statuses.sorted() == [204, 404]
    expect ann.get("/batches/{older}").status() == 404
    expect batch_count(ann) == 1
  })
}
