// An invitation code is issued to a respondent, and is then either used by a recruit or withdrawn.
import error
import json { Json }
import sql { Row }
import server/db { Db, Page, Tx }
import server/http { Created }
import server/owned
import server/row
import server/row_ids
import server/verbs { Verbs }
import ./access { Codes, Fieldworker, Member, Researcher }
import ./census
import ./code_text
import ./quota { Allowance, Holder, Refusal }

pub fn add_routes(edit router: http.Router<Text>) {
  router.change("POST /studies/:study/respondents/:id/codes", issue_codes)
  router.query("GET /studies/:study/codes", list_codes)
  router.query("GET /studies/:study/codes/:typed", show_code)
  router.change("DELETE /studies/:study/codes/:typed", withdraw_code)
  router.change("POST /studies/:study/codes/:typed/replacement", replace_code)
}

pub type Status = open | used | withdrawn
pub Status is Json
pub Status is Row

// The holder is the respondent who was given the code to pass on.
pub data Invitation is Json, Row { code: Text, holder_id: Int, seed_id: Int, status: Status }

data Wanted is Json { count: Allowance }
data Issued is Json { codes: List<Text> }

// No code is ever deleted, so a retry may always be shown the first reply.
Issued is row_ids.Searchable { skip codes }
Invitation is row_ids.Searchable { skip code }

fn issue_codes(worker: Fieldworker, edit tx: Tx, id: Int, wanted: Wanted) -> Created<Issued> {
  invitations = issue(edit tx, worker, id, wanted.count)
  Created(Issued { codes: invitations.map(invitation => invitation.code) })
}

// Issues all of the codes that are asked for, or none.
fn issue(edit tx: Tx, worker: Fieldworker, holder_id: Int, count: Allowance) -> List<Invitation> {
  claim if succeeds { result.size == count }

  holder = error.found(census.holder(edit tx, worker.member, holder_id))
  tree = row.required(census.tree(edit tx, worker.member, holder.seed_id))
  standing = census.standing(edit tx, worker.member)
  if standing.refusal(tree, holder, count) is some(reason) { fail refused(reason) }

  invitations = List.filled_by(count, _ => {
    Invitation { code: code_text.draw(), holder_id, seed_id: holder.seed_id, status: :open }
  })

  _ = tx.insert_all(worker.codes(), invitations)
  invitations
}

fn refused(reason: Refusal) -> error.Error {
  match reason {
    :excluded => error.conflict("that respondent has been excluded", code: "excluded")
    :tree_full => error.conflict("that would take the tree past its share", code: "tree_full")
    :allowance_spent => {
      error.conflict("that's more codes than one respondent may have", code: "allowance_spent")
    }
    :budget_spent => error.conflict("the study has too few codes left", code: "budget_spent")
  }
}

fn find(edit tx: Tx, member: Member, typed: Str) -> Invitation {
  unknown = error.new(404, "this study has no such code", code: "unknown_code")
  text = code_text.read(typed) else fail unknown
  tx.one<Invitation>("select * from {member.codes()} where code = {text}") else fail unknown
}

// Lets an interviewer check a code before the interview starts.
fn show_code(worker: Fieldworker, edit tx: Tx, typed: Str) -> Invitation {
  find(edit tx, worker.member, typed)
}

fn find_open(edit tx: Tx, member: Member, typed: Str) -> Invitation {
  invitation = find(edit tx, member, typed)
  match invitation.status {
    :open => invitation
    :used => fail error.conflict("that code has already been used", code: "code_used")
    :withdrawn => fail error.conflict("that code has been withdrawn", code: "code_withdrawn")
  }
}

// Uses a code up. The database insists that the same transaction adds the respondent it admitted.
pub fn redeem(edit tx: Tx, worker: Fieldworker, typed: Str) -> Invitation {
  invitation = find_open(edit tx, worker.member, typed)
  tx.must_change("update {worker.codes()} set status = 'used' where code = {invitation.code}")
  invitation
}

fn withdraw_code(researcher: Researcher, edit tx: Tx, typed: Str) {
  withdraw(edit tx, researcher.codes(), find_open(edit tx, researcher.member, typed))
}

// This frees the code's place in its holder's allowance, its tree's share and the study's budget.
fn withdraw(edit tx: Tx, codes: sql.Writable<Codes>, invitation: Invitation) {
  tx.must_change("update {codes} set status = 'withdrawn' where code = {invitation.code}")
}

pub fn withdraw_unused(edit tx: Tx, researcher: Researcher, holder_id: Int) {
  tx.execute("""
    update {researcher.codes()} set status = 'withdrawn'
    where holder_id = {holder_id} and status = 'open'
    """)
}

data EmptyBody is Json {}

// The old code goes first, so that the new one can have its place under each limit. If the new one
// is still refused, the transaction is rolled back and the old one stays open.
fn replace_code(worker: Fieldworker, edit tx: Tx, typed: Str, _: EmptyBody) -> Created<Invitation> {
  // It withdraws only the open code that was typed, and asks for one code in its place.
  claim before withdraw(_, _, gone) {
    last find_open(typed: typed) returned found and found == gone
  }

  claim before issue(_, _, holder_id, count) {
    count == 1 and any withdraw(_, _, gone) returned _ { gone.holder_id == holder_id }
  }

  claim withdraw.calls.size <= 1 and issue.calls.size <= 1
  claim never uses Db.write except [withdraw, issue]

  // It can't succeed, and so be committed, with just the withdrawal.
  claim if succeeds { issue returned _ }

  stray = find_open(edit tx, worker.member, typed)
  withdraw(edit tx, worker.codes(), stray)
  Created(issue(edit tx, worker, stray.holder_id, 1)[0])
}

data Filter is http.Query { status: Status? = none, holder_id: Int? = none, seed_id: Int? = none }

fn list_codes(
  researcher: Researcher,
  edit tx: Tx,
  filter: Filter,
  paging: owned.Wanted<100>,
) -> Page<Invitation> {
  var rows = researcher.member.codes()
  if filter.status is some(status) { rows = rows.where("status = {status}") }
  if filter.holder_id is some(holder_id) { rows = rows.where("holder_id = {holder_id}") }
  if filter.seed_id is some(seed_id) { rows = rows.where("seed_id = {seed_id}") }
  tx.page<Invitation>(rows, "holder_id, code", paging.page())
}
