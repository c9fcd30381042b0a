// Who is calling, and which tables they may change. Everyone with an account reads the whole study.
// A statement takes each table from one of these functions, so a handler can't skip the role. Nor
// can it skip its turn, which each caller who may change the study takes as they're admitted.

import json { Json }
import keys
import sql { Row }
import server/auth
import server/db { Tx }
import server/http { SignedIn, Staff }
import server/row_ids
import server/tables
import server/verbs
import ./turns

// ## Callers

// In order of rank, since the library knows a role by its number.
pub type Role = volunteer | researcher | admin
pub Role is Json
pub Role is Row

// A researcher or an admin, who has the study to themselves.
pub check Researcher { pub account_id: Int }

pub Researcher is verbs.Caller<Text> {
  checks = ["researcher"]
  role = Int(Role.researcher)
  never_refuses = true
  fn admit(take by: SignedIn<Text>, _given: (), edit tx: Tx) -> Researcher {
    turns.take_alone(edit tx)
    Researcher { account_id: account_id(by) }
  }
}

// Anyone who's signed in, to withdraw a document or a mention. They have the study to themselves.
pub check Withdrawer { pub account_id: Int, is_researcher: Bool }

pub Withdrawer is verbs.Caller<Text> {
  checks = []
  never_refuses = true
  fn admit(take by: SignedIn<Text>, _given: (), edit tx: Tx) -> Withdrawer {
    turns.take_alone(edit tx)
    Withdrawer { account_id: account_id(by), is_researcher: by.role >= Int(Role.researcher) }
  }
}

// Anyone who's signed in, to add a document or a mention. They share their turn, since all that two
// of them can clash over is a title, which has a unique key.
pub check Transcriber { pub account_id: Int }

pub Transcriber is verbs.Caller<Text> {
  checks = []
  never_refuses = true
  fn admit(take by: SignedIn<Text>, _given: (), edit tx: Tx) -> Transcriber {
    turns.share(edit tx)
    Transcriber { account_id: account_id(by) }
  }
}

// The first migration adds this account, which is an admin's. A constraint keeps it from having a
// stored token.
pub const admin_id = 1

data TokenOwner is Row { id: Int, role: Role }

// The admin's token is a setting. Every other is stored, as its hash.
pub fn sign_in(request: http.SignInRequest, admin_token: keys.Key) -> auth.SignIn<Text> {
  proof = auth.verify_key("ADMIN_TOKEN", request.bearer(), admin_token) catch e {
    return auth.key_unavailable(e)
  }

  if proof is not none {
    return auth.by_proof_lookup(proof, _ => :found("{admin_id}", Int(Role.admin)))
  }

  auth.by_hash(request.bearer(), hash => {
    owner = Accounts.whole().find_by_token<TokenOwner>("token_hash", hash) else return :unknown
    :found("{owner.id}", Int(owner.role))
  })
}

fn account_id(caller: SignedIn<Text>) -> Int {
  caller.id.to_int() else panic("sign_in gives an account's number as its id")
}

// ## Tables

pub type Accounts {}

Accounts is tables.OfMember {
  name = "account"
  member_column = "id"
}

pub fn accounts_for_staff(staff: Staff<Text>) -> sql.Writable<Accounts, sql.Everyone> {
  Accounts.whole().for_staff(staff)
}

pub type Censuses {}
Censuses is tables.Shared { name = "census" }

pub Censuses is row_ids.Table {
  Key = Int
  fn column() -> row_ids.Column { Censuses.whole().ids_in("id") }
}

pub fn censuses() -> sql.Rows<Censuses> { Censuses.rows().read_only() }

pub fn censuses_to_change(_: Researcher) -> sql.Writable<Censuses, sql.Everyone> { Censuses.rows() }

pub type Documents {}
Documents is tables.Shared { name = "document" }

pub Documents is row_ids.Table {
  Key = Int
  fn column() -> row_ids.Column { Documents.whole().ids_in("id") }
}

pub fn documents() -> sql.Rows<Documents> { Documents.rows().read_only() }

pub fn own_documents(caller: Transcriber) -> sql.Writable<Documents, sql.Everyone> {
  Documents.rows().restrict_to("added_by = {caller.account_id}")
}

// A volunteer may withdraw their own documents and mentions, and a researcher anyone's.
pub fn documents_to_withdraw(caller: Withdrawer) -> sql.Writable<Documents, sql.Everyone> {
  if caller.is_researcher { return Documents.rows() }
  Documents.rows().restrict_to("added_by = {caller.account_id}")
}

pub type Mentions {}
Mentions is tables.Shared { name = "mention" }

pub Mentions is row_ids.Table {
  Key = Int
  fn column() -> row_ids.Column { Mentions.whole().ids_in("id") }
}

pub fn mentions() -> sql.Rows<Mentions> { Mentions.rows().read_only() }

pub fn own_mentions(caller: Transcriber) -> sql.Writable<Mentions, sql.Everyone> {
  Mentions.rows().restrict_to("added_by = {caller.account_id}")
}

// A mention's entries go with it, so a volunteer can't withdraw one that has any.
pub fn mentions_to_withdraw(caller: Withdrawer) -> sql.Writable<Mentions, sql.Everyone> {
  if caller.is_researcher { return Mentions.rows() }
  Mentions.rows()
    .restrict_to("added_by = {caller.account_id}")
    .where("not exists (select 1 from {rulings()} r where r.mention_id = mention.id)")
}

pub type Rulings {}
Rulings is tables.Shared { name = "ruling" }

pub fn rulings() -> sql.Rows<Rulings> { Rulings.rows().read_only() }

pub fn own_rulings(researcher: Researcher) -> sql.Writable<Rulings, sql.Everyone> {
  Rulings.rows().restrict_to("ruled_by = {researcher.account_id}")
}

pub type LatestRulings {}
LatestRulings is tables.Shared { name = "latest_ruling" }

pub fn latest_rulings() -> sql.Rows<LatestRulings> { LatestRulings.rows().read_only() }

pub fn latest_rulings_to_change(_: Researcher) -> sql.Writable<LatestRulings, sql.Everyone> {
  LatestRulings.rows()
}

pub type Individuals {}
Individuals is tables.Shared { name = "individual" }

pub Individuals is row_ids.Table {
  Key = Int
  fn column() -> row_ids.Column { Individuals.whole().ids_in("id") }
}

pub fn individuals() -> sql.Rows<Individuals> { Individuals.rows().read_only() }

pub fn individuals_to_change(_: Researcher) -> sql.Writable<Individuals, sql.Everyone> {
  Individuals.rows()
}

pub type Attachments {}
Attachments is tables.Shared { name = "attachment" }

pub fn attachments() -> sql.Rows<Attachments> { Attachments.rows().read_only() }

pub fn attachments_to_change(_: Researcher) -> sql.Writable<Attachments, sql.Everyone> {
  Attachments.rows()
}
