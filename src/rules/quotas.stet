// How much a satellite may hold. No route tests these itself, so each has a message for the client.
part of state

fn check_quotas(before: State, after: State, edit tx: Tx) {
  few_warnings = after.warnings.all_changes(
    before.warnings,
    ((name, _), _, _) => after.warnings.count_under(name) <= 5000,
  )
  tx.guard_rule(
    "a satellite has at most 5,000 warnings",
    few_warnings,
    message: "This satellite has 5,000 warnings already.",
  )

  few_contacts = after.contacts.all_changes(
    before.contacts,
    ((name, _), _, _) => after.contacts.count_under(name) <= 5000,
  )
  tx.guard_rule(
    "a satellite has at most 5,000 contacts",
    few_contacts,
    message: "This satellite has 5,000 contacts already.",
  )

  // Each of them is checked again whenever a warning arrives.
  few_cases = after.cases.all_new_values(
    before.cases,
    case => case.satellite,
    name => after.cases.count_by(it => it.watched, name) <= 20,
  )
  tx.guard_rule(
    "a satellite has at most 20 open cases",
    few_cases,
    message: "This satellite has 20 open cases. Withdraw one first.",
  )
}
