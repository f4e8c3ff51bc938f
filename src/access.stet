// Who is calling, and which rows they may reach. A statement takes each table from one of these
// functions, and the library adds the owner's condition, so a handler can't forget it.

import error
import json { Json }
import keys
import sql { Row }
import server/auth
import server/http { SignedIn, Staff }
import server/row_ids
import server/tables
import server/verbs

// ## Callers

// The library knows a role by its number, and its `Staff` is the last of these.
pub type Role = therapist | engineer | admin
pub Role is Json
pub Role is Row

// The first migration adds this account.
const admin_id: Str = "1"

data TokenOwner is Row { id: Int, role: Role }

// The admin's token is a setting. Every other is stored, as its hash.
pub fn sign_in(request: http.SignInRequest, admin_token: keys.Key) -> auth.SignIn<Text> {
  proof = auth.verify_key("ADMIN_TOKEN", request.bearer(), admin_token) catch e {
    return auth.key_unavailable(e)
  }

  if proof is not none {
    return auth.by_proof_lookup(proof, _ => :found(copy admin_id, Int(Role.admin)))
  }

  auth.by_hash(request.bearer(), hash => {
    owner = Accounts.whole().find_by_token<TokenOwner>("token_hash", hash) else return :unknown
    :found("{owner.id}", Int(owner.role))
  })
}

// The roles are different jobs and not ranks, so an admin is neither an engineer nor a therapist.
fn require_role(caller: SignedIn<Text>, role: Role) {
  if caller.role != Int(role) { fail error.forbidden() }
}

pub check Engineer {}

pub Engineer is verbs.Caller<Text> {
  checks = ["engineer"]
  fn admit(take by: SignedIn<Text>, _given: (), edit _tx: verbs.NoDatabase) -> Engineer {
    require_role(by, :engineer)
    Engineer {}
  }
}

pub check Therapist { owner: auth.Owner }

pub Therapist is verbs.Caller<Text> {
  checks = ["therapist"]
  fn admit(take by: SignedIn<Text>, _given: (), edit _tx: verbs.NoDatabase) -> Therapist {
    require_role(by, :therapist)
    Therapist { owner: by.owner() }
  }
}

// ## Tables
// Each has a line that says whose its rows are.

pub type Accounts {}

Accounts is tables.OfMember {
  name = "account"
  member_column = "id"
}

pub fn accounts_for_staff(staff: Staff<Text>) -> sql.Writable<Accounts, sql.Everyone> {
  Accounts.whole().for_staff(staff)
}

pub type Stages {}
Stages is tables.Shared { name = "stage" }

pub Stages is row_ids.Table {
  Key = Int
  fn column() -> row_ids.Column { Stages.whole().ids_in("id") }
}

pub fn stages() -> sql.Rows<Stages> { Stages.rows().read_only() }

pub fn Engineer.stages(self) -> sql.Writable<Stages, sql.Everyone> { Stages.rows() }

pub type Setups {}

Setups is tables.OfMember {
  name = "setup"
  member_column = "therapist_id"
}

pub Setups is row_ids.Table {
  Key = Int
  fn column() -> row_ids.Column { Setups.whole().ids_in("id") }
}

pub fn Therapist.setups(self) -> sql.Writable<Setups> { Setups.writable(@owner) }

pub type Publications {}
Publications is tables.Shared { name = "publication" }

pub Publications is row_ids.Table {
  Key = Int
  fn column() -> row_ids.Column { Publications.whole().ids_in("id") }
}

pub fn publications() -> sql.Rows<Publications> { Publications.rows().read_only() }

pub fn Therapist.publications(self) -> sql.Writable<Publications, sql.Everyone> {
  Publications.rows()
}
