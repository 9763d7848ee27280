// The keys that docks sign in with. The operator gives each dock one.
import error
import json { Json }
import server/api_keys
import server/auth
import server/http { Request, Response, Staff }
import server/verbs { Verbs }
import ./state { database }

type DockName = Text where 1 <= it.size <= 100

pub fn add_routes(edit router: http.Router<Text>) {
  router.read("GET /docks", list_docks)
  router.write("POST /docks/:dock/key", issue_key)
  router.write("DELETE /docks/:dock/key", revoke_key)
}

data ListedDock { dock: Text, issued_at: Moment }
data Docks is Json { docks: List<ListedDock> }

fn list_docks(_: Staff<Text>, request: Request) -> Docks {
  database.read(request, state => {
    Docks {
      docks: state.docks.all().map(row => ListedDock { dock: row.key(), issued_at: row.value() }),
    }
  })
}

// The response is the only place where the key is shown. The dock's earlier key stops working.
fn issue_key(operator: Staff<Text>, request: Request, dock: DockName) -> Response {
  token = auth.new_token()
  database.write(request, operator, (state, tx) => {
    api_keys.revoke_team_keys(edit tx, dock)
    _ = api_keys.add(edit tx, http.caller_of_staff(operator), dock, token, rights: :team(dock))
    state.docks.put(dock, tx.now)
    http.json(201, json.object().put("dock", dock).finish()).with_token("key", token)
  })
}

fn revoke_key(operator: Staff<Text>, request: Request, dock: DockName) -> Response {
  database.write(request, operator, (state, tx) => {
    // This doesn't ask `state.docks`, since a key may be older than that list.
    if api_keys.list(tx.members, :team(dock)).is_empty() {
      fail error.new(404, "that dock has no key", code: "no_key")
    }

    api_keys.revoke_team_keys(edit tx, dock)
    state.docks.remove(dock)
    http.empty(204)
  })
}
