// Researchers say who works on a study, and in what role.
import error
import json { Json }
import sql { Row }
import server/db { Page, Tx }
import server/http
import server/owned
import server/row
import server/row_ids
import server/verbs { Verbs }
import ./access { Member, Researcher, Role }

pub fn add_routes(edit router: http.Router<Text>) {
  router.query("GET /studies/:study/team", list_team)
  router.change("PUT /studies/:study/team/:account", set_role)
  router.change("DELETE /studies/:study/team/:account", remove_member)
}

data Seat is Json, Row { account_id: Int, name: Text, role: Role }
data NewRole is Json { role: Role }

// No account is ever deleted or renamed, so a retry may always be shown the first reply.
Seat is row_ids.Searchable { skip name }

fn seats(member: Member) -> sql.Rows<Seat> {
  """
    select account_id, name, role
    from {member.team()} join {member.team_names()} on account.id = member.account_id
    """
}

fn list_team(member: Member, edit tx: Tx, paging: owned.Wanted<100>) -> Page<Seat> {
  tx.page<Seat>(seats(member), "account_id", paging.page())
}

// The database refuses this and a removal if the study would be left with no researcher.
fn set_role(researcher: Researcher, edit tx: Tx, account: Int, new: NewRole) -> Seat {
  _ = tx.try_execute("""
    insert into {researcher.team()} (account_id, role) values ({account}, {new.role})
    on conflict (study_id, account_id) do update set role = excluded.role
    """) catch error.Error { cause: :foreign_key("member_account_id_fkey"), .. } {
    fail error.new(404, "there's no such account", code: "unknown_account")
  }

  row.required(
    tx.one<Seat>("select * from {seats(researcher.member)} where account_id = {account}")
  )
}

fn remove_member(researcher: Researcher, edit tx: Tx, account: Int) {
  tx.must_change("delete from {researcher.team()} where account_id = {account}")
}
