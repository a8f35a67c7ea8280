// The settlements, which officers keep up to date and any member may read.
import json { Json }
import server/http { Request, Response, SignedIn, Staff }
import server/verbs { Verbs }
import /src/dispatch
import /src/island { Languages, Name, Settlement, SettlementId }
import /src/state { database }

pub fn add_routes(edit router: http.Router<Text>) {
  router.read("GET /settlements", list)
  router.write("PUT /settlements/:id", save)
}

data SettlementView is Json { id: Text, name: Text, languages: Languages, has_power: Bool }
data SettlementList is Json { settlements: List<SettlementView> }

fn view(id: Str, settlement: Settlement) -> SettlementView {
  Settlement { name, languages, has_power } = settlement
  SettlementView { id, name, languages, has_power }
}

fn list(_: SignedIn<Text>, request: Request) -> SettlementList {
  database.read(request, state => {
    SettlementList { settlements: state.settlements.all().map(row => view(row.key(), row.value())) }
  })
}

data SettlementForm is Json { name: Name, languages: Languages, has_power: Bool }

fn save(
  officer: Staff<Text>,
  request: Request,
  id: SettlementId,
  form: SettlementForm,
) -> Response {
  settlement = Settlement { name: form.name, languages: form.languages, has_power: form.has_power }
  database.write(request, officer, (state, tx) => {
    state.settlements.put(id, settlement)
    dispatch.review_all_soon(edit state, tx.now)
    http.json_of(200, view(id, settlement))
  })
}
