// Taking in warnings of close approaches.
import error
import format
import json { Json }
import server/http { Request, Response, SignedIn }
import server/jobs
import server/verbs { Verbs }
import ../access
import ../changes
import ../clock
import ../drift { Warning }
import ../satellite { Label }
import ../state { database }
import ./paging { Page, Wanted }

pub fn add_routes(edit router: http.Router<Text>) {
  router.read("GET /satellites/:name/warnings", list)

  // allow(mass-assignment): an operator supplies every field of a warning.
  router.write("PUT /satellites/:name/warnings/:id", report)

  router.background(
    () => jobs.when_due(
      database,
      state => state.warnings.times(it => it.forgotten),
      changes.forget_warning,
    )
  )
}

data WarningView is Json { id: Text, warning: format.Flat<Warning> }

fn view(id: Str, warning: Warning) -> WarningView {
  WarningView { id, warning: format.Flat(warning) }
}

fn list(_: SignedIn<Text>, request: Request, name: Label, wanted: Wanted) -> Page<WarningView> {
  database.read(request, state => {
    _ = error.found(state.satellites.get(name))
    rows = state.warnings.all().under(name)
    page = rows.page(wanted.from, wanted.limit, ((_, id), warning) => view(id, warning))
    Page { items: page.items, next: page.next }
  })
}

fn report(
  caller: SignedIn<Text>,
  request: Request,
  name: Label,
  id: Label,
  warning: Warning,
) -> Response {
  database.write(request, caller, (state, tx) => {
    _ = access.permit(state, tx, :operate)
    _ = error.found(state.satellites.get(name))
    if warning.tracked_at > clock.present(tx) {
      fail error.bad_request("tracked_at is in the future.", code: "tracked_in_future")
    }

    // Updates can arrive twice or out of order, and a late one mustn't undo a newer one.
    earlier = state.warnings.get((name, id))
    if earlier is some(known) and known != warning and warning.revision <= known.revision {
      fail error.conflict("Revision {known.revision} is already here.", code: "old_revision")
    }

    changes.put_warning(edit state, edit tx, (name, id), warning)
    http.json_of(if earlier is none { 201 } else { 200 }, view(id, warning))
  })
}
