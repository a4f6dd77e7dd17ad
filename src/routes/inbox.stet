// Each person's notices, which is how deputies are called in and alarms are raised.
import server/http { Request, SignedIn }
import server/verbs { Verbs }
import ../state { database }
import ./paging { Page, Wanted }
import ./views { EntryView }

pub fn add_routes(edit router: http.Router<Text>) { router.read("GET /inbox", list) }

// The newest come first.
fn list(caller: SignedIn<Text>, request: Request, wanted: Wanted) -> Page<EntryView> {
  database.read(request, state => {
    person = state.people.get(caller.id) else panic("every member has a row in people")
    rows = state.history.all_with_key(it => it.told, person.name).reversed()
    page = rows.page(wanted.from, wanted.limit, (_, entry) => views.of_entry(entry))
    Page { items: page.items, next: page.next }
  })
}
