// The routes that use a trained model.
import error
import json { Json }
import server/http { Request, Response, SignedIn }
import server/sheets
import server/verbs { Verbs }
import ./access
import ./audit
import ./classifier { Message, Verdict }
import ./model { Model }
import ./state { database }
import ./top_tokens

pub fn add_routes(edit router: http.Router<Text>) {
  // On the largest models, each of these can take longer than the usual limit on CPU time.
  router.with(http.Options { slow: :finish }, slow => {
    slow.read("GET /models/:id/export", export)
    slow.read("GET /models/:id/top-tokens.csv", download_top_tokens)

    // This has room for the longest message, even if JSON escapes each of its bytes.
    slow.with(http.Options { max_body: 2_000_000 }, group => {
      group.read("POST /models/:id/classify", classify)
    })
  })
}

fn trained_model(caller: SignedIn<Text>, request: Request, id: Str) -> Frozen<Model> {
  database.read(request, state => access.viewer_for(caller).ready_model(state, id))
}

data Unlabeled is Json { text: Message }

fn classify(caller: SignedIn<Text>, request: Request, id: Str, message: Unlabeled) -> Verdict {
  model = trained_model(caller, request, id)
  request.compute(() => classifier.classify(model, message.text))
}

fn export(caller: SignedIn<Text>, request: Request, id: Str) -> Response {
  model = trained_model(caller, request, id)
  http.json(200, request.compute(() => audit.export(model)))
}

type TokensPerLabel = Int where 1 <= it <= 200
data TopTokens is http.Query { label: Text?, limit: TokensPerLabel = 20 }

fn download_top_tokens(
  caller: SignedIn<Text>,
  request: Request,
  id: Str,
  wanted: TopTokens,
) -> Response {
  model = trained_model(caller, request, id)
  labels: List<Text> = match wanted.label {
    none => model.labels.keys().sorted()
    some(label) if model.labels.has(label) => [label]
    some(_) => fail error.new(404, "This model has no such label.", code: "unknown_label")
  }

  sheet = request.compute(() => top_tokens.sheet(model, labels, wanted.limit))
  sheets.download("top-tokens.csv", sheet)
}
