// Who the operator is. The settings say so at each start, and no route can, since a thief who has
// the operator's password can call any of those.
import settings
import server/members { Member, Members }
import server/rules
import server/saved_state { Tx }
import ./state { database, operator_role }

// Makes OPERATOR_NAME the only operator, if it's a new name or a working operator's.
pub fn appoint_from_settings() {
  // It's one change, so a crash can't leave the new operator beside the old ones.
  members.add_admin_from_env_with(
    "OPERATOR_NAME",
    "OPERATOR_PASSWORD",
    database,
    operator_role,
    (draft, added) => { dismiss_all_but(edit draft.tx, added.id) },
  )

  // Otherwise a stranger could join under the name that the operator meant to have.
  if database.members().list(limit: 1).items.is_empty() {
    fail settings.invalid("OPERATOR_NAME", "has to be set, since there are no accounts yet")
  }

  name = settings.text("OPERATOR_NAME") else return
  named = working_operator(database.members(), name) else {
    Log.line("WARNING: OPERATOR_NAME isn't a working operator, so nobody's access has changed")
    return
  }

  // Only an earlier build can have left others. Without any, don't save, as the disk may be full.
  if not other_operators(database.members(), named.id).is_empty() {
    database.change(rules.no_caller(), (_, tx) => dismiss_all_but(edit tx, named.id))
  }
}

fn is_working_operator(member: Member) -> Bool {
  member.role >= operator_role and not member.disabled
}

fn working_operator(all: Members, name: Str) -> Member? {
  member = try all.by_name(name)
  if is_working_operator(member) { member } else { none }
}

fn other_operators(all: Members, id: Str) -> List<Member> {
  all.list().items.filter(member => is_working_operator(member) and member.id != id)
}

// Their accounts stay, so that nobody can take their names, but nothing can sign in to them again.
fn dismiss_all_but(edit tx: Tx, id: Str) {
  tx.allow_when_full()
  for other in other_operators(tx.members, id) {
    members.set_password(
      edit tx,
      other.id,
      members.no_password(),
      members.allowed_by_app(),
      database,
    )
    members.disable(edit tx, other.id, members.allowed_by_app(), database)
  }
}
