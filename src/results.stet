// The routes that use a trained model.
import error
import json { Json }
import server/http { Request, Response, SignedIn }
import server/verbs { Verbs }
import ./access
import ./audit
import ./classifier { Message, Verdict }
import ./model { Model }
import ./state { database }

pub fn add_routes(edit router: http.Router<Text>) {
  // This has room for the longest message, even if JSON escapes each of its bytes.
  router.with(http.Options { max_body: 2_000_000 }, group => {
    group.read("POST /models/:id/classify", classify)
  })

  router.read("GET /models/:id/export", export)
}

fn trained_model(caller: SignedIn<Text>, request: Request, id: Str) -> Frozen<Model> {
  database.read(request, state => match access.viewer_for(caller).model(state, id).status {
    :ready(trained) => trained.model
    :pending => fail error.conflict("This model hasn't been trained yet.", code: "pending")
    :failed(_) => fail error.conflict("This model's training failed.", code: "training_failed")
  })
}

data Unlabeled is Json { text: Message }

fn classify(caller: SignedIn<Text>, request: Request, id: Str, message: Unlabeled) -> Verdict {
  model = trained_model(caller, request, id)
  request.compute(() => classifier.classify(model, message.text))
}

fn export(caller: SignedIn<Text>, request: Request, id: Str) -> Response {
  model = trained_model(caller, request, id)
  http.json(200, request.compute(() => audit.export(model)))
}
