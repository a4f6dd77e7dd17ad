// The fleet's threats, and what's being done about each.
import error
import json { Json }
import server/http { Request, Response, SignedIn }
import server/jobs
import server/verbs { Verbs }
import ../access
import ../changes
import ../satellite { Label }
import ../situation { Timetable }
import ../stage { Stage }
import ../standing { Cover, Decision, Standing }
import ../state { State, database }
import ./paging { Page, Wanted }
import ./views { PlanView }

pub fn add_routes(edit router: http.Router<Text>) {
  router.read("GET /threats", list)
  router.write("POST /satellites/:name/warnings/:id/accept", accept)

  router.background(
    () => jobs.when_due(database, state => state.watches.times(it => it.wakes), changes.wake)
  )
}

data AcceptanceView { by: Text, at: Moment, floor_m: Int, reason: Text }

data ThreatView {
  satellite: Text,
  warning: Text,
  revision: Int,
  object: Text,
  closest_at: Moment,
  distance_m: Int,
  cover: Cover,
  case: Text?,
  plan: PlanView?,
  stage: Stage,
  acceptance: AcceptanceView?,
}

ThreatView is Json { writes_null = true }

fn view(state: State, timetable: Timetable, key: (Text, Text), threat: Standing) -> ThreatView {
  warning = state.warnings.get(key) else panic("a threat has a warning")
  plan = stage.last_chance(timetable, threat.closest_at)
  ThreatView {
    satellite: key.0,
    warning: key.1,
    revision: warning.revision,
    object: warning.object,
    closest_at: threat.closest_at,
    distance_m: threat.distance_m,
    cover: threat.cover,
    case: threat.case,
    plan: plan.map(found => views.of_plan(found)),
    stage: Stage.of(plan, timetable.now),
    acceptance: threat.acceptance.map(given => {
      AcceptanceView { by: given.by, at: given.at, floor_m: given.floor_m, reason: given.reason }
    }),
  }
}

data Filter is http.Query { satellite: Label? = none, cover: Cover? = none }

// The soonest come first.
fn list(_: SignedIn<Text>, request: Request, filter: Filter, wanted: Wanted) -> Page<ThreatView> {
  now = Clock.now()
  database.read(request, state => {
    (satellite, cover) = (filter.satellite else "", filter.cover?.name else "")
    rows = state.standings.all_by(it => it.listed).under((satellite, cover))
    page =
      rows.from((satellite, cover, now)).page(wanted.from, wanted.limit, (key, row) => (key, row))

    // One satellite at a time, since the contacts of 200 might not fit in a request's memory.
    var items = List<ThreatView>()
    for name, threats in page.items.group_by(((key, _)) => key.0) {
      timetable = state.timetable(name, now)
      for (key, threat) in threats { items.push(view(state, timetable, key, threat)) }
    }

    items.sort_by(item => (item.closest_at, item.satellite[..], item.warning[..]))
    Page { items, next: page.next }
  })
}

fn accept(
  caller: SignedIn<Text>,
  request: Request,
  name: Label,
  id: Label,
  decision: Decision,
) -> Response {
  database.write(request, caller, (state, tx) => {
    by = access.permit(state, tx, :sign)
    situation = error.found(state.situation(name, tx.now))
    threat = changes.accept_threat(
      edit state,
      edit tx,
      situation,
      (name, id),
      by,
      decision,
    ) catch e {
      fail e.to_error()
    }

    http.json_of(200, view(state, situation.timetable(), (name, id), threat))
  })
}
