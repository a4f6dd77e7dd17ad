// Setting up the fleet.
import error
import format
import json { Json }
import server/http { Request, Response, SignedIn }
import server/saved_state { Tx }
import server/verbs { Verbs }
import ../access
import ../changes
import ../satellite { Label, Satellite }
import ../state { State, database }
import ./paging { Page, Wanted }

pub fn add_routes(edit router: http.Router<Text>) {
  router.read("GET /satellites", list)
  router.read("GET /satellites/:name", show)

  // allow(mass-assignment): an admin sets every field of a satellite.
  router.write("PUT /satellites/:name", set_up)
}

data SatelliteView is Json { name: Text, settings: format.Flat<Satellite> }

fn view(name: Str, settings: Satellite) -> SatelliteView {
  SatelliteView { name, settings: format.Flat(settings) }
}

fn list(_: SignedIn<Text>, request: Request, wanted: Wanted) -> Page<SatelliteView> {
  database.read(request, state => {
    page = state.satellites.all().page(wanted.from, wanted.limit, (name, row) => view(name, row))
    Page { items: page.items, next: page.next }
  })
}

fn show(_: SignedIn<Text>, name: Label) -> SatelliteView {
  view(name, error.found(database.state().satellites.get(name)))
}

fn set_up(caller: SignedIn<Text>, request: Request, name: Label, settings: Satellite) -> Response {
  database.write(request, caller, (state, tx) => {
    _ = access.permit(state, tx, :set_up_satellite)
    check_approvers(state, tx, settings.approvers())
    status: u16 = if state.satellites.has(name) { 200 } else { 201 }
    changes.put_settings(edit state, edit tx, name, settings)
    http.json_of(status, view(name, settings))
  })
}

fn check_approvers(state: State, tx: Tx, names: [Text]) {
  if Set.of(names).size != names.size {
    fail error.bad_request("The desks need six different people.", code: "shared_seat")
  }

  if not names.all(name => state.is_active_approver(tx, name)) {
    fail error.bad_request(
      "Each seat needs an approver who isn't disabled.",
      code: "not_an_approver",
    )
  }
}
