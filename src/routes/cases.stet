// Proposing burns, and taking them through approval.
import error
import json { Json }
import server/http { Created, Reply, Request, Response, SignedIn }
import server/jobs
import server/saved_state { Tx }
import server/verbs { Verbs }
import ../access
import ../burn_case { Approval, Case, Proposal, Status }
import ../casework
import ../changes
import ../clock
import ../event { Event, Reason }
import ../refusal { Refusal }
import ../satellite { Label }
import ../situation { Situation }
import ../state { State, database, holds_of_rows }
import ./paging { Page, Wanted }
import ./views { CaseView, EntryView }

pub fn add_routes(edit router: http.Router<Text>) {
  router.read("GET /cases", list)
  router.read("GET /cases/:id", show)
  router.read("GET /cases/:id/history", history)
  router.write("POST /cases/:id/reject", reject)
  router.write("POST /cases/:id/withdraw", withdraw)
  router.write("POST /cases/:id/send", send)
  router.write("POST /cases/:id/outcome", record_outcome)

  // The director may have to name every one of a satellite's warnings.
  router.with(
    http.Options { max_body: 1 << 20 },
    group => group.write("POST /cases/:id/approve", approve),
  )

  // allow(mass-assignment): a Proposal is just the part of a case that the analyst supplies.
  router.write("POST /satellites/:name/cases", propose)

  router.background(
    () => jobs.when_due(database, state => state.cases.times(it => it.wakes), changes.wake_for_case)
  )
}

data Filter is http.Query { satellite: Label? = none, status: Status? = none }

// The newest come first.
fn list(_: SignedIn<Text>, request: Request, filter: Filter, wanted: Wanted) -> Page<CaseView> {
  database.read(request, state => {
    rows = state.cases.all_with_key(
      it => it.listed,
      (filter.satellite else "", filter.status?.name else ""),
    )
    page = rows.reversed().page(wanted.from, wanted.limit, (id, case) => views.of_case(id, case))
    Page { items: page.items, next: page.next }
  })
}

fn show(_: SignedIn<Text>, id: Str) -> CaseView {
  views.of_case(id, error.found(database.state().cases.get(id)))
}

fn history(_: SignedIn<Text>, request: Request, id: Str, wanted: Wanted) -> Page<EntryView> {
  database.read(request, state => {
    _ = error.found(state.cases.get(id))
    rows = state.history.all_with_key(it => it.case_id, id)
    page = rows.page(wanted.from, wanted.limit, (_, entry) => views.of_entry(entry))
    Page { items: page.items, next: page.next }
  })
}

fn propose(caller: SignedIn<Text>, request: Request, name: Label, proposal: Proposal) -> Response {
  database.write(request, caller, (state, tx) => {
    analyst = access.permit(state, tx, :propose)
    situation = error.found(state.situation(name, tx.now))
    (case, events) = burn_case.open(situation, name, analyst, proposal) catch e {
      fail e.to_error()
    }

    id = tx.new_id()
    if state.cases.has(id) { panic("a new id isn't in use") }
    changes.put_case(edit state, edit tx, id, case, events)
    Created(views.of_case(id, case)).respond()
  })
}

fn approve(caller: SignedIn<Text>, request: Request, id: Str, approval: Approval) -> Response {
  database.write(request, caller, (state, tx) => {
    name = access.permit(state, tx, :sign)
    act(edit state, edit tx, id, (case, situation) => case.approve(situation, name, approval))
  })
}

data Rejection is Json { reason: Reason }

fn reject(caller: SignedIn<Text>, request: Request, id: Str, asked: Rejection) -> Response {
  database.write(request, caller, (state, tx) => {
    name = access.permit(state, tx, :sign)
    act(edit state, edit tx, id, (case, situation) => case.reject(situation, name, asked.reason))
  })
}

fn withdraw(caller: SignedIn<Text>, request: Request, id: Str) -> Response {
  database.write(request, caller, (state, tx) => {
    _ = access.permit(state, tx, :propose)
    act(edit state, edit tx, id, (case, _) => case.withdraw())
  })
}

data Sending is Json { contact: Label }

fn send(caller: SignedIn<Text>, request: Request, id: Str, asked: Sending) -> Response {
  response = database.write(request, caller, (state, tx) => {
    _ = access.permit(state, tx, :operate)
    act(edit state, edit tx, id, (case, situation) => case.send(situation, asked.contact))
  })

  // A repeated idempotency key skips the write and gets the first reply, which may be a day old.
  if response.is_repeat {
    now = Clock.now()
    holds = database.read(request, state => casework.go_ahead_holds(state, id, now))
    if not holds { fail Refusal.go_ahead_lapsed.to_error() }
  }

  response
}

data Outcome is Json { fired: Bool }

fn record_outcome(caller: SignedIn<Text>, request: Request, id: Str, outcome: Outcome) -> Response {
  database.write(request, caller, (state, tx) => {
    _ = access.permit(state, tx, :operate)
    now = clock.present(tx)
    act(edit state, edit tx, id, (case, _) => case.record_outcome(now, outcome.fired))
  })
}

// Takes one step of a case, and responds with the case.
fn act(
  edit state: State,
  edit tx: Tx,
  id: Str,
  step: pure fn(edit Case, Situation) -> List<Event> fails Refusal,
) -> Response {
  var case = error.found(state.cases.get(id))
  situation = casework.situation_of(state, tx, case.satellite)
  events = step(edit case, situation) catch e { fail e.to_error() }
  proof holds_of_rows(state, situation, case)
  changes.put_case(edit state, edit tx, id, case, events)
  http.json_of(200, views.of_case(id, case))
}
