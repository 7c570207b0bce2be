// Researchers say who works on a study, and in what role.
import json { Json }
import sql { Row }
import server/db { Page, Tx }
import server/http
import server/owned
import server/verbs { Verbs }
import ./access { Member, Researcher, Role }

pub fn add_routes(edit router: http.Router<Text>) {
  router.query("GET /studies/:study/team", list_team)
  router.change("PUT /studies/:study/team/:account", set_role)
  router.change("DELETE /studies/:study/team/:account", remove_member)
}

data Seat is Json, Row { account_id: Int, role: Role }
data NewRole is Json { role: Role }

fn list_team(member: Member, edit tx: Tx, paging: owned.Wanted<100>) -> Page<Seat> {
  tx.page<Seat>(member.team(), "account_id", paging.page())
}

// The database refuses this and a removal if the study would be left with no researcher.
fn set_role(researcher: Researcher, edit tx: Tx, account: Int, new: NewRole) -> Seat {
  tx.execute("""
    insert into {researcher.team()} (account_id, role) values ({account}, {new.role})
    on conflict (study_id, account_id) do update set role = excluded.role
    """)
  Seat { account_id: account, role: new.role }
}

fn remove_member(researcher: Researcher, edit tx: Tx, account: Int) {
  tx.must_change("delete from {researcher.team()} where account_id = {account}")
}
