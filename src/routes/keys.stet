// The keys that loggers and volunteers sign in with.
import codec
import error
import json { Json }
import server/auth
import server/http { Request, Response }
import server/verbs { Verbs }
import /src/access { Hydrologist }
import /src/state { database, Holder, Key, Name, StationId }

pub fn add_routes(edit router: http.Router<Text>) {
  claim before http.Router.adds(_, route, _) { route.entry is :staff }

  router.read("GET /keys", list)
  router.write("POST /keys", issue)
  router.write("DELETE /keys/:id", revoke)
}

type Role = logger | volunteer

data NewKey is Json { name: Name, role: Role, station: StationId? }
data KeyView is Json { id: Text, name: Text, role: Role, station: Text? }
data KeyList is Json { keys: List<KeyView> }

fn view(id: Str, key: Key) -> KeyView {
  match key.holder {
    :logger(station) => KeyView { id, name: key.name, role: :logger, station }
    :volunteer => KeyView { id, name: key.name, role: :volunteer, station: none }
  }
}

fn list(_: Hydrologist, request: Request) -> KeyList {
  database.read(request, state => {
    KeyList { keys: state.keys.all().map(row => view(row.key(), row.value())) }
  })
}

fn issue(caller: Hydrologist, request: Request, sent: NewKey) -> Response {
  holder: Holder = match (sent.role, sent.station) {
    (:logger, some(station)) => :logger(station)
    (:volunteer, none) => :volunteer
    else => fail error.bad_request("a logger's key needs a station, and a volunteer's has none")
  }

  token = auth.new_token()
  key = Key { name: sent.name, holder, hash: codec.hex(token.hash) }
  response = database.write(request, caller, (state, tx) => {
    if key.holder is :logger(station) {
      error.check(state.stations.has(station), "there's no such station")
    }

    id = tx.new_id()
    state.keys.insert(id, key)
    http.json_of(201, view(id, key))
  })

  response.with_token("token", token)
}

fn revoke(caller: Hydrologist, request: Request, id: Str) -> Response {
  database.write(request, caller, (state, _) => {
    if not state.keys.has(id) { fail error.not_found() }
    state.keys.remove(id)
    http.empty(204)
  })
}
