// Who is calling, and which rows they may reach. A statement takes each table from one of these
// functions, so a handler can't forget the rule.

import error
import json { Json }
import keys
import sql { Row }
import server/auth
import server/db { Tx }
import server/http { SignedIn, Staff }
import server/tables
import server/verbs
import ./side { Side }

// ## Callers

// In order of rank, since the library knows a role by its number. Supervisors are its `Staff`.
pub type Role = contractor | adjuster | supervisor
pub Role is Json
pub Role is Row

// The first migration adds this account, which is a supervisor.
pub const admin_id = 1

data AccountRole is Row { id: Int, role: Role }

// The admin's token is a setting. Every other is stored, as its hash.
pub fn sign_in(request: http.SignInRequest, admin_token: keys.Key) -> auth.SignIn<Text> {
  proof = auth.verify_key("ADMIN_TOKEN", request.bearer(), admin_token) catch e {
    return auth.key_unavailable(e)
  }

  if proof is not none {
    return auth.by_proof_lookup(proof, _ => :found("{admin_id}", Int(Role.supervisor)))
  }

  auth.by_hash(request.bearer(), hash => {
    owner = Accounts.whole().find_by_token<AccountRole>("token_hash", hash) else return :unknown
    :found("{owner.id}", Int(owner.role))
  })
}

fn account_id(caller: SignedIn<Text>) -> Int {
  caller.id.to_int() else panic("sign_in only returns the ids of accounts")
}

pub check Adjuster { pub readonly id: Int }

pub Adjuster is verbs.Caller<Text> {
  checks = ["adjuster"]
  fn admit(take by: SignedIn<Text>, _given: (), edit _tx: verbs.NoDatabase) -> Adjuster {
    if by.role != Int(Role.adjuster) { fail error.forbidden("only an adjuster may do that") }
    Adjuster { id: account_id(by) }
  }
}

pub data InClaim { claim_id: Int }
data Assigned is Row { id: Int, contractor_id: Int }

// Someone who may read the claim in the path. Anyone else gets 404, as if it didn't exist.
pub check Viewer { pub readonly claim_id: Int }

pub Viewer is verbs.Caller<Text> {
  checks = ["sees the claim"]
  may_write = false
  fn admit(take by: SignedIn<Text>, given: InClaim, edit tx: Tx) -> Viewer {
    Viewer { claim_id: error.found(tx.find<Assigned>(visible_claims(by), given.claim_id)).id }
  }
}

// The claim's contractor or its adjuster. Their side comes from the claim, never from a request.
pub check Party { viewer: Viewer, side: Side }

pub Party is verbs.Caller<Text> {
  checks = ["sees the claim", "is one of its sides"]
  fn admit(take by: SignedIn<Text>, given: InClaim, edit tx: Tx) -> Party {
    admit_party(by, given.claim_id, edit tx)
  }
}

fn admit_party(caller: SignedIn<Text>, claim_id: Int, edit tx: Tx) -> Party {
  if caller.role == Int(Role.supervisor) {
    fail error.forbidden("only the claim's two sides may do that")
  }

  me = account_id(caller)
  assigned = error.found(tx.find<Assigned>(claims_of(me), claim_id))
  side: Side = if me == assigned.contractor_id { :contractor } else { :insurer }
  Party { viewer: Viewer { claim_id }, side }
}

// A side that has locked its claim, which is the only way to change the claim's groups or lines. So
// the writes to one claim take turns, and what a handler reads is still true when it commits.
pub check Writer { pub readonly viewer: Viewer, pub readonly side: Side }

pub fn Party.lock(self, edit tx: Tx) -> Writer {
  _ = error.found(tx.find_for_update<Assigned>(Claims.rows(), @viewer.claim_id))
  Writer { viewer: @viewer, side: @side }
}

pub check Contractor { pub readonly party: Party }

pub Contractor is verbs.Caller<Text> {
  checks = ["sees the claim", "is its contractor"]
  fn admit(take by: SignedIn<Text>, given: InClaim, edit tx: Tx) -> Contractor {
    party = admit_party(by, given.claim_id, edit tx)
    if party.side != :contractor {
      fail error.forbidden("only the claim's contractor may do that")
    }

    Contractor { party }
  }
}

// ## Accounts

pub type Accounts {}

Accounts is tables.OfMember {
  name = "account"
  member_column = "id"
}

pub fn accounts(supervisor: Staff<Text>) -> sql.Writable<Accounts, sql.Everyone> {
  Accounts.whole().for_staff(supervisor)
}

pub fn is_contractor(edit tx: Tx, id: Int) -> Bool {
  contractors = Accounts.whole().any_owner_read<AccountRole>("role = 'contractor'")
  tx.find<AccountRole>(contractors, id) is not none
}

// ## The catalog

pub type Tasks {}
Tasks is tables.Shared { name = "task" }

pub fn tasks() -> sql.Rows<Tasks> { Tasks.rows().read_only() }

pub fn editable_tasks(_: Staff<Text>) -> sql.Writable<Tasks, sql.Everyone> { Tasks.rows() }

// ## Claims

pub type Claims {}
Claims is tables.Shared { name = "claim" }

// A supervisor sees every claim, and anyone else only those that they're a side of.
pub fn visible_claims(caller: SignedIn<Text>) -> sql.Rows<Claims> {
  if caller.role == Int(Role.supervisor) { return Claims.rows().read_only() }
  claims_of(account_id(caller)).read_only()
}

fn claims_of(account: Int) -> sql.Writable<Claims, sql.Everyone> {
  Claims.rows().where_any(["adjuster_id = {account}", "contractor_id = {account}"])
}

pub fn Adjuster.claims(self) -> sql.Writable<Claims, sql.Everyone> {
  Claims.rows().restrict_to("adjuster_id = {@id}")
}

pub fn Viewer.claims(self) -> sql.Rows<Claims> {
  Claims.rows().where("id = {@claim_id}").read_only()
}

pub type Areas {}
Areas is tables.Shared { name = "area" }

pub fn Adjuster.areas(self) -> sql.Writable<Areas, sql.Everyone> {
  Areas.rows().restrict_to("claim_id in (select id from {@claims()})")
}

pub fn Viewer.areas(self) -> sql.Rows<Areas> {
  Areas.rows().where("claim_id = {@claim_id}").read_only()
}

pub fn Writer.areas(self) -> sql.Writable<Areas, sql.Everyone> {
  Areas.rows().restrict_to("claim_id = {@viewer.claim_id}")
}

pub type AreaParts {}
AreaParts is tables.Shared { name = "area_part" }

pub fn Adjuster.area_parts(self) -> sql.Writable<AreaParts, sql.Everyone> {
  AreaParts.rows().restrict_to("claim_id in (select id from {@claims()})")
}

pub fn Viewer.area_parts(self) -> sql.Rows<AreaParts> {
  AreaParts.rows().where("claim_id = {@claim_id}").read_only()
}

pub fn Writer.area_parts(self) -> sql.Writable<AreaParts, sql.Everyone> {
  AreaParts.rows().restrict_to("claim_id = {@viewer.claim_id}")
}

// ## Estimates

pub type Groups {}

Groups is tables.Shared {
  name = "comparison_group"
  fixed = ["claim_id", "area", "work"]
}

pub fn Viewer.groups(self) -> sql.Rows<Groups> {
  Groups.rows().where("claim_id = {@claim_id}").read_only()
}

pub fn Writer.groups(self) -> sql.Writable<Groups, sql.Everyone> {
  Groups.rows().restrict_to("claim_id = {@viewer.claim_id}")
}

pub type Submissions {}
Submissions is tables.Shared { name = "submission" }

pub fn Viewer.submissions(self) -> sql.Rows<Submissions> {
  Submissions.rows().where("claim_id = {@claim_id}").read_only()
}

// A side can only write its own submissions and lines.
pub fn Writer.submissions(self) -> sql.Writable<Submissions, sql.Everyone> {
  Submissions.rows().restrict_to("claim_id = {@viewer.claim_id} and side = {@side}")
}

pub type Lines {}
Lines is tables.Shared { name = "line" }

pub fn Viewer.lines(self) -> sql.Rows<Lines> {
  Lines.rows().where("claim_id = {@claim_id}").read_only()
}

pub fn Writer.lines(self) -> sql.Writable<Lines, sql.Everyone> {
  Lines.rows().restrict_to("claim_id = {@viewer.claim_id} and side = {@side}")
}

// ## Agreements

pub type Agreements {}
Agreements is tables.Shared { name = "agreement" }

pub fn Viewer.agreements(self) -> sql.Rows<Agreements> {
  Agreements.rows().where("claim_id = {@claim_id}").read_only()
}

pub fn Writer.agreements(self) -> sql.Writable<Agreements, sql.Everyone> {
  Agreements.rows().restrict_to("claim_id = {@viewer.claim_id}")
}

// ## Invoices

pub type Invoices {}
Invoices is tables.Shared { name = "invoice" }

pub fn Viewer.invoices(self) -> sql.Rows<Invoices> {
  Invoices.rows().where("claim_id = {@claim_id}").read_only()
}

pub fn Contractor.invoices(self) -> sql.Writable<Invoices, sql.Everyone> {
  Invoices.rows().restrict_to("claim_id = {@party.viewer.claim_id}")
}

pub type InvoiceItems {}
InvoiceItems is tables.Shared { name = "invoice_item" }

pub fn Viewer.invoice_items(self) -> sql.Rows<InvoiceItems> {
  InvoiceItems.rows().where("claim_id = {@claim_id}").read_only()
}

pub fn Contractor.invoice_items(self) -> sql.Writable<InvoiceItems, sql.Everyone> {
  InvoiceItems.rows().restrict_to("claim_id = {@party.viewer.claim_id}")
}

pub type Voids {}
Voids is tables.Shared { name = "invoice_void" }

pub fn Viewer.voids(self) -> sql.Rows<Voids> {
  Voids.rows().where("claim_id = {@claim_id}").read_only()
}

pub fn Contractor.voids(self) -> sql.Writable<Voids, sql.Everyone> {
  Voids.rows().restrict_to("claim_id = {@party.viewer.claim_id}")
}

// ## Reports

pub fn all_claims(_: Staff<Text>) -> sql.Rows<Claims> { Claims.rows().read_only() }
pub fn all_groups(_: Staff<Text>) -> sql.Rows<Groups> { Groups.rows().read_only() }
