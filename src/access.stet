// Who is calling, and which rows they may reach. A statement takes each table from one of these
// functions, and the library adds the owner's condition, so a handler can't forget it.

import error
import json { Json }
import keys
import sql { Row }
import server/auth
import server/db { Tx }
import server/http { SignedIn, Staff }
import server/owned
import server/row_ids
import server/tables { Admits, OfTenant }
import server/verbs
import ./quota { Limits }

// ## Signing in

// The library knows a caller's standing by a number. Only the operator is staff.
const user_rank = 0
pub const operator_rank = 1

// This is no account's id, so the operator is on no study's team.
const operator_id: Str = "0"

data TokenOwner is Row { id: Int }

// The operator's token is a setting. Every other is stored, as its hash.
pub fn sign_in(request: http.SignInRequest, admin_token: keys.Key) -> auth.SignIn<Text> {
  proof = auth.verify_key("ADMIN_TOKEN", request.bearer(), admin_token) catch e {
    return auth.key_unavailable(e)
  }

  if proof is not none {
    return auth.by_proof_lookup(proof, _ => :found(copy operator_id, operator_rank))
  }

  auth.by_hash(request.bearer(), hash => {
    owner = Accounts.whole().find_by_token<TokenOwner>("token_hash", hash) else return :unknown
    :found("{owner.id}", user_rank)
  })
}

fn account_id_of(user: SignedIn<Text>) -> Int {
  user.id.to_int() else panic("sign_in gives every caller a number")
}

pub type Accounts {}

Accounts is tables.OfMember {
  name = "account"
  member_column = "id"
}

pub fn accounts(operator: Staff<Text>) -> sql.Writable<Accounts, sql.Everyone> {
  Accounts.whole().for_staff(operator)
}

// ## A study's team

pub type Role = researcher | interviewer | analyst
pub Role is Json
pub Role is Row

pub type StudyKind {}
pub StudyKind is auth.TenantKind { name = "study" }

data Membership is Row { role: Role }

pub type Team {}

Team is tables.OfTenant {
  Tenant = StudyKind
  name = "member"
  tenant_column = "study_id"
}

Team is tables.Admits {
  Row = Membership
  member_column = "account_id"
}

data InStudy { study: Int }

// Someone on the team of the study in the path. Anyone else gets 404.
pub check Member { tenant: owned.TenantOf<StudyKind>, pub readonly account_id: Int }

// In a change, this locks the study until the commit. So a study's writes take turns, and what a
// handler has counted is still true when it saves.
fn admit_as(roles: [Role], by: SignedIn<Text>, given: InStudy, edit tx: Tx) -> Member {
  (tenant, found) = Team.admit_in(edit tx, by.owner(), "{given.study}")
  if not roles.has(found.role) { fail error.forbidden("your role doesn't allow that") }
  Member { tenant, account_id: account_id_of(by) }
}

pub Member is verbs.Caller<Text> {
  checks = ["member"]
  fn admit(take by: SignedIn<Text>, given: InStudy, edit tx: Tx) -> Member {
    admit_as(Role.all, by, given, edit tx)
  }
}

pub check Researcher { pub member: Member }

pub Researcher is verbs.Caller<Text> {
  checks = ["member", "not interviewer", "not analyst"]
  fn admit(take by: SignedIn<Text>, given: InStudy, edit tx: Tx) -> Researcher {
    Researcher { member: admit_as([:researcher], by, given, edit tx) }
  }
}

// Someone who meets respondents, to interview them and hand them codes.
pub check Fieldworker { pub member: Member }

pub Fieldworker is verbs.Caller<Text> {
  checks = ["member", "not analyst"]
  fn admit(take by: SignedIn<Text>, given: InStudy, edit tx: Tx) -> Fieldworker {
    Fieldworker { member: admit_as([:researcher, :interviewer], by, given, edit tx) }
  }
}

// Someone who may see answers and results.
pub check Analyst { pub member: Member }

pub Analyst is verbs.Caller<Text> {
  checks = ["member", "not interviewer"]
  fn admit(take by: SignedIn<Text>, given: InStudy, edit tx: Tx) -> Analyst {
    Analyst { member: admit_as([:researcher, :analyst], by, given, edit tx) }
  }
}

// ## A study's tables

pub type Studies {}

Studies is tables.OfTenant {
  Tenant = StudyKind
  name = "study"
  tenant_column = "id"
}

pub Studies is row_ids.Table {
  Key = Int
  fn column() -> row_ids.Column { Studies.whole().ids_in("id") }
}

// Adds a study, whose first researcher is `user`.
pub fn found_study(edit tx: Tx, user: SignedIn<Text>, name: Str, limits: Limits) -> Researcher {
  account_id = account_id_of(user)
  if user.id == operator_id {
    fail error.forbidden("the operator needs an account for that")
  }

  tenant = Studies.add_tenant(edit tx, """
    name = {name},
    planned_size = {limits.planned_size},
    max_tree_percent = {limits.max_tree_percent},
    codes_per_respondent = {limits.codes_per_respondent},
    code_budget = {limits.code_budget}
    """)
  tx.execute(
    "insert into {Team.writable(tenant)} (account_id, role) values ({account_id}, 'researcher')"
  )
  Researcher { member: Member { tenant, account_id } }
}

pub fn studies_of(user: SignedIn<Text>) -> sql.Rows<Studies> {
  Studies.readable_in(Team.tenants_of(user.owner()))
}

pub fn Member.study(self) -> sql.Rows<Studies> { Studies.readable(@tenant) }
pub fn Researcher.study(self) -> sql.Writable<Studies> { Studies.writable(@member.tenant) }

pub fn Member.team(self) -> sql.Rows<Team> { Team.readable(@tenant) }
pub fn Researcher.team(self) -> sql.Writable<Team> { Team.writable(@member.tenant) }

pub data AccountName is Row { id: Int, name: Text }

pub fn Member.team_names(self) -> sql.Rows<AccountName> {
  Accounts.readable_of_members(Team.members_of(@tenant))
}

pub type Questionnaire {}

Questionnaire is tables.OfTenant {
  Tenant = StudyKind
  name = "question"
  tenant_column = "study_id"
  fixed = ["position", "choices"]
}

pub fn Member.questions(self) -> sql.Rows<Questionnaire> { Questionnaire.readable(@tenant) }

pub fn Researcher.questions(self) -> sql.Writable<Questionnaire> {
  Questionnaire.writable(@member.tenant)
}

pub type Respondents {}

Respondents is tables.OfTenant {
  Tenant = StudyKind
  name = "respondent"
  tenant_column = "study_id"
}

pub fn Member.respondents(self) -> sql.Rows<Respondents> { Respondents.readable(@tenant) }

pub fn Fieldworker.respondents(self) -> sql.Writable<Respondents> {
  Respondents.writable(@member.tenant)
}

pub fn Researcher.respondents(self) -> sql.Writable<Respondents> {
  Respondents.writable(@member.tenant)
}

pub type Codes {}

Codes is tables.OfTenant {
  Tenant = StudyKind
  name = "code"
  tenant_column = "study_id"
}

pub fn Member.codes(self) -> sql.Rows<Codes> { Codes.readable(@tenant) }
pub fn Fieldworker.codes(self) -> sql.Writable<Codes> { Codes.writable(@member.tenant) }
pub fn Researcher.codes(self) -> sql.Writable<Codes> { Codes.writable(@member.tenant) }
