// Finds whom a request's token names, and keeps that token from ending while their write is saved.
part of access

// ## Signing in

// Whom a request's token named as it arrived. The administrator has no account, and so can't hold a
// role in any project.
pub type Identity = admin | account(id: Int, token_hash: [u8; 32])

// The library keeps each caller's idempotency keys under this.
fn Identity.name(self) -> Text {
  match self {
    :admin => admin_setting
    :account(id, _) => "{id}"
  }
}

pub type Admin = Staff<Identity>
pub const admin_rank = 1
const admin_setting = "ADMIN_TOKEN"

data TokenOwner is Row { id: Int }

// The administrator's token is a setting. Every other is stored, as its hash.
pub fn sign_in(request: http.SignInRequest, admin_token: keys.Key) -> auth.SignIn<Identity> {
  proof = auth.verify_key(admin_setting, request.bearer(), admin_token) catch e {
    return auth.key_unavailable(e)
  }

  if proof is not none {
    return auth.by_proof_lookup_with_id(
      proof,
      _ => :found(Identity.admin, admin_rank),
      Identity.name,
    )
  }

  auth.by_hash_with_id(request.bearer(), find_account, Identity.name)
}

fn find_account(take hash: [u8; 32]) -> auth.LookupResult<Identity> {
  owner = Accounts.whole().find_by_token<TokenOwner>("token_hash", hash) else return :unknown
  :found(:account(owner.id, hash), 0)
}

// ## A token's lock

// A request can wait a long time after it's signed in, for its body or for its turn. So its
// transaction checks the token again. In a change, the token then can't end before the commit.
//
// The lock is shared, so someone's writes in different projects don't wait for each other. It's on
// a row, since Postgres would queue a shared advisory lock behind a revocation that's waiting.
fn hold_token(by: SignedIn<Identity>, edit tx: Tx) {
  :account(_, hash) = by.id else fail error.forbidden()
  holder = Accounts.writable(by.owner()).where("token_hash = {hash}")
  is_change = tx.one<Bool>("select current_setting('transaction_read_only') = 'off' from {holder}")
    else fail signed_out()
  if is_change {
    _ = tx.one<Int>("select id from {holder} for share") else fail signed_out()
  }
}

fn signed_out() -> error.Error { error.new(401, "sign in to do this") }

// Waits for the account's writes that are under way, so none is saved after its token has ended.
// The update does that for this build's writes, and the lock for an older copy's that's still
// serving.
pub fn set_token_hash(admin: Admin, edit tx: Tx, account: Id<Accounts>, hash: [u8; 32]?) {
  tx.lock(http.owner_for(admin, "{account}"))
  tx.must_change("update {all_accounts(admin)} set token_hash = {hash} where id = {account}")
}
