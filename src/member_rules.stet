// The rules about members' names and mail, which `State.rules` applies to every change.
import server/saved_state { Tx }
import ../share/blanks { reads_as_blank }
import ./roles { Role }
import ./state { State }

pub fn keep_names_and_mail(before: State, after: State, edit tx: Tx) {
  only_own_name = after.names.all_changes(before.names, (id, _, _) => id == tx.user_id)
  kept_names = tx.keeps_rule(
    "only staff can set someone else's name",
    only_own_name or tx.role >= Role.staff.rank(),
  )
  proved require kept_names

  has_no_blanks = after.names.all_new_values(before.names, it => it, it => not reads_as_blank(it))
  kept_no_blanks = tx.keeps_rule("a new name doesn't read as blank", has_no_blanks)
  proved require kept_no_blanks

  only_own_choice = after.wants_mail.all_changes(before.wants_mail, (id, _, _) => id == tx.user_id)
  kept_choice = tx.keeps_rule("nobody turns someone else's mail on or off", only_own_choice)
  proved require kept_choice
}
