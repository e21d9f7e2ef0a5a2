// Who may change the people and the library's records.
part of state

fn Change.check_names(self, edit tx: Tx) {
  only_own = @after.names.all_changes(@before.names, (id, _, _) => id == tx.user_id)
    and @after.introductions.all_changes(@before.introductions, (id, _, _) => id == tx.user_id)
  tx.guard_rule("only librarians can set someone else's name", only_own or @is_librarian)
}

fn Change.leaves_records(self) -> Bool {
  @after.memberships.all_changes(@before.memberships, (_, _, _) => false)
    and @after.orchestras.all_changes(@before.orchestras, (_, _, _) => false)
    and @after.works.all_changes(@before.works, (_, _, _) => false)
    and @after.sets.all_changes(@before.sets, (_, _, _) => false)
    and @after.erasures.all_changes(@before.erasures, (_, _, _) => false)
}

// A link outlasts a role, so it could be used to keep access after a demotion.
fn Change.check_links(self, edit tx: Tx) {
  is_from_above = @after.memberships.all_changes(@before.memberships, (id, _, _) => {
    rank = tx.members.get(id)?.role else Role.member.rank()
    id != tx.user_id and (rank < tx.role or tx.role >= Role.admin.rank())
  })

  tx.guard_rule("people are only linked by someone above them", is_from_above)
}
