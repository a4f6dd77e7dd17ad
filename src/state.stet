// The stored data, and the rules that every change to it has to pass. Everyone who can sign in
// works on the same fleet, and may read all of it.
import json { Json }
import server/saved_state { Tx }
import server/store
import ./satellite { Satellite }

pub type Role = admin | operator | analyst | approver
pub Role is Json

// A name never changes and is never given to someone else, so other rows refer to people by it.
pub data Person { name: Text, role: Role }

pub data PersonIndexes { name: store.Index<Text>, role: store.Index<Text> }

pub PersonIndexes is store.Indexes<Text, Person> {
  fn add_keys(edit self, _id: Text, person: Person) {
    @name.add_unique(person.name)
    @role.add(person.role.name)
  }
}

pub type State {
  // by member id
  pub satellites: store.Table<Text, Satellite> = store.Table(),
  pub people: store.Table<Text, Person, store.InMemory, PersonIndexes> = store.Table(),
}

pub State is store.Tables

pub const database = saved_state.Database<State>.new()

pub State is saved_state.Stored {
  keeps_members = true

  fn rules(before: State, after: State, edit tx: Tx) {
    // A new table won't compile until it's listed here. Give it a rule, or write `name: _`.
    State { people, satellites: _ } = after

    tx.guard_rule(
      "a person's name and role never change",
      people.all_old_rows(before.people, _ => false),
    )
  }
}
