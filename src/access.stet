// Who is calling, and which rows they may reach. Everyone who is signed in may read every bridge.
// A statement can only write to a table that it got from here, by showing the right kind of caller.

import error
import json { Json }
import keys
import sql { Row }
import server/auth
import server/http { SignedIn, Staff }
import server/tables
import server/verbs

// ## Callers

// The library knows a role by its number, and takes the last for its staff. Apart from that they
// aren't ranks: an account has one role for good, and can't do the work of another.
pub type Role = analyst | checker | admin
pub Role is Json
pub Role is Row

// The first migration adds this account, which is an admin.
pub const first_admin = 1

data TokenOwner is Row { id: Int, role: Role }

// The first admin's token is a setting. Every other is stored, as its hash.
pub fn sign_in(request: http.SignInRequest, admin_token: keys.Key) -> auth.SignIn<Text> {
  proof = auth.verify_key("ADMIN_TOKEN", request.bearer(), admin_token) catch e {
    return auth.key_unavailable(e)
  }

  if proof is not none {
    return auth.by_proof_lookup(proof, _ => :found("{first_admin}", Int(Role.admin)))
  }

  auth.by_hash(request.bearer(), hash => {
    owner = Accounts.whole().find_by_token<TokenOwner>("token_hash", hash) else return :unknown
    :found("{owner.id}", Int(owner.role))
  })
}

// Returns the caller's account, or fails with 403 if they have another role.
fn account_in_role(caller: SignedIn<Text>, role: Role) -> Int {
  if caller.role != Int(role) { fail error.forbidden("only the role {role} may do this") }
  caller.id.to_int() else panic("sign_in gives each caller an account's number")
}

pub check Analyst { pub account: Int }

pub Analyst is verbs.Caller<Text> {
  checks = ["analyst"]
  fn admit(take by: SignedIn<Text>, _given: (), edit _tx: verbs.NoDatabase) -> Analyst {
    Analyst { account: account_in_role(by, :analyst) }
  }
}

pub check Checker { pub account: Int }

pub Checker is verbs.Caller<Text> {
  checks = ["checker"]
  fn admit(take by: SignedIn<Text>, _given: (), edit _tx: verbs.NoDatabase) -> Checker {
    Checker { account: account_in_role(by, :checker) }
  }
}

// ## Tables

pub type Accounts {}
pub data Person is Json, Row { id: Int, name: Text }

Accounts is tables.Unowned {
  name = "account"
  Public = Person
}

pub fn people() -> sql.Rows<Person> { Accounts.readable() }

pub fn accounts_for_staff(staff: Staff<Text>) -> sql.Writable<Accounts, sql.Everyone> {
  Accounts.whole().for_staff(staff)
}

pub type Bridges {}
Bridges is tables.Shared { name = "bridge" }

pub fn bridges() -> sql.Rows<Bridges> { Bridges.rows().read_only() }
pub fn bridges_to_add(_: Analyst) -> sql.Writable<Bridges, sql.Everyone> { Bridges.rows() }

pub type Uploads {}
Uploads is tables.Shared { name = "upload" }

pub fn uploads() -> sql.Rows<Uploads> { Uploads.rows().read_only() }
pub fn uploads_to_add(_: Analyst) -> sql.Writable<Uploads, sql.Everyone> { Uploads.rows() }

pub type CombinationSets {}
CombinationSets is tables.Shared { name = "combination_set" }

pub fn combination_sets() -> sql.Rows<CombinationSets> { CombinationSets.rows().read_only() }

pub fn combination_sets_to_add(_: Analyst) -> sql.Writable<CombinationSets, sql.Everyone> {
  CombinationSets.rows()
}

pub type Capacities {}
Capacities is tables.Shared { name = "capacity" }

pub fn capacities() -> sql.Rows<Capacities> { Capacities.rows().read_only() }
pub fn capacities_to_add(_: Analyst) -> sql.Writable<Capacities, sql.Everyone> { Capacities.rows() }

pub type Forces {}
Forces is tables.Shared { name = "force" }

pub fn forces() -> sql.Rows<Forces> { Forces.rows().read_only() }
pub fn forces_to_add(_: Analyst) -> sql.Writable<Forces, sql.Everyone> { Forces.rows() }

pub type Revisions {}
Revisions is tables.Shared { name = "revision" }

pub fn revisions() -> sql.Rows<Revisions> { Revisions.rows().read_only() }
pub fn revisions_to_add(_: Analyst) -> sql.Writable<Revisions, sql.Everyone> { Revisions.rows() }

pub type MemberResults {}
MemberResults is tables.Shared { name = "member_result" }

pub fn member_results() -> sql.Rows<MemberResults> { MemberResults.rows().read_only() }

pub fn member_results_to_add(_: Analyst) -> sql.Writable<MemberResults, sql.Everyone> {
  MemberResults.rows()
}

pub type SignOffs {}
SignOffs is tables.Shared { name = "sign_off" }

pub fn sign_offs() -> sql.Rows<SignOffs> { SignOffs.rows().read_only() }
pub fn sign_offs_to_add(_: Checker) -> sql.Writable<SignOffs, sql.Everyone> { SignOffs.rows() }
