// The keys that docks sign in with. The operator gives each dock one.
import error
import json
import server/api_keys
import server/auth
import server/http { Request, Response, Staff }
import server/verbs { Verbs }
import ./state { database }

type DockName = Text where 1 <= it.size <= 100

pub fn add_routes(edit router: http.Router<Text>) {
  router.write("POST /docks/:dock/key", issue_key)
  router.write("DELETE /docks/:dock/key", revoke_key)
}

// The response is the only place where the key is shown. The dock's earlier key stops working.
fn issue_key(operator: Staff<Text>, request: Request, dock: DockName) -> Response {
  token = auth.new_token()
  database.write(request, operator, (_, tx) => {
    api_keys.revoke_team_keys(edit tx, dock)
    _ = api_keys.add(edit tx, http.caller_of_staff(operator), dock, token, rights: :team(dock))
    http.json(201, json.object().put("dock", dock).finish()).with_token("key", token)
  })
}

fn revoke_key(operator: Staff<Text>, request: Request, dock: DockName) -> Response {
  database.write(request, operator, (_, tx) => {
    if api_keys.list(tx.members, :team(dock)).is_empty() {
      fail error.new(404, "that dock has no key", code: "no_key")
    }

    api_keys.revoke_team_keys(edit tx, dock)
    http.empty(204)
  })
}
