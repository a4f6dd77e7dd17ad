// Keeping the schedule of ground station contacts.
import error
import format
import json { Json }
import server/http { Request, Response, SignedIn }
import server/jobs
import server/verbs { Verbs }
import ../access
import ../changes
import ../satellite { Label }
import ../situation { Contact }
import ../state { database }
import ./paging { Page, Wanted }

pub fn add_routes(edit router: http.Router<Text>) {
  router.read("GET /satellites/:name/contacts", list)
  router.write("DELETE /satellites/:name/contacts/:id", remove)

  // allow(mass-assignment): an operator supplies every field of a contact.
  router.write("PUT /satellites/:name/contacts/:id", book)

  router.background(
    () => jobs.when_due(
      database,
      state => state.contacts.times(it => it.forgotten),
      changes.remove_contact,
    )
  )
}

pub data ContactView is Json { id: Text, contact: format.Flat<Contact> }

pub fn view(id: Str, contact: Contact) -> ContactView {
  ContactView { id, contact: format.Flat(contact) }
}

fn list(_: SignedIn<Text>, request: Request, name: Label, wanted: Wanted) -> Page<ContactView> {
  database.read(request, state => {
    _ = error.found(state.satellites.get(name))
    rows = state.contacts.all().under(name)
    page = rows.page(wanted.from, wanted.limit, ((_, id), contact) => view(id, contact))
    Page { items: page.items, next: page.next }
  })
}

fn book(
  caller: SignedIn<Text>,
  request: Request,
  name: Label,
  id: Label,
  contact: Contact,
) -> Response {
  database.write(request, caller, (state, tx) => {
    _ = access.permit(state, tx, :operate)
    _ = error.found(state.satellites.get(name))
    status: u16 = if state.contacts.has((name, id)) { 200 } else { 201 }
    changes.put_contact(edit state, edit tx, (name, id), contact)
    http.json_of(status, view(id, contact))
  })
}

fn remove(caller: SignedIn<Text>, request: Request, name: Label, id: Label) -> Response {
  database.write(request, caller, (state, tx) => {
    _ = access.permit(state, tx, :operate)
    _ = error.found(state.contacts.get((name, id)))
    changes.remove_contact(edit state, edit tx, (name, id))
    http.empty(204)
  })
}
