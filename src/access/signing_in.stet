// Finds the account and the role that a request's token stands for.
part of access

// In order of rank, since the library knows a role by its number.
pub type Role = contributor | maintainer
pub Role is Json
pub Role is Row

// The first migration adds this account, which is a maintainer's. Only ADMIN_TOKEN signs it in.
pub const admin_id = 1

// An account, and the stored token that it signed in with. ADMIN_TOKEN isn't stored.
pub type Login { account_id: Int, token_hash: [u8; 32]? }

fn Login.account(self) -> Text { "{@account_id}" }

// Limits go by the token, or whoever held an account's last one could keep its requests from being
// served, by never finishing their own. This name may be logged.
fn Login.tenant(self) -> Text {
  hash = @token_hash else return @account()
  "{@account_id}-{codec.hex(hash[..4])}"
}

data TokenOwner is Row { id: Int, role: Role }

// The admin's token is a setting. Every other is stored, as its hash.
pub fn sign_in(request: http.SignInRequest, admin_token: keys.Key) -> auth.SignIn<Login> {
  proof = auth.verify_key("ADMIN_TOKEN", request.bearer(), admin_token) catch e {
    return auth.key_unavailable(e)
  }

  if proof is not none {
    admin = Login { account_id: admin_id, token_hash: none }
    return auth.by_proof_lookup_with_id(
      proof,
      _ => :found(admin, Int(Role.maintainer)),
      login => login.account(),
    )
  }

  auth
    .by_hash_with_id(request.bearer(), hash => find_login(hash), login => login.account())
    .limit_by_tenant(login => login.tenant())
}

fn find_login(hash: [u8; 32]) -> auth.LookupResult<Login> {
  owner = Accounts.whole().find_by_token<TokenOwner>("token_hash", hash) else return :unknown
  if owner.id == admin_id { return :unknown }  // An older build may have stored one for it.
  :found(Login { account_id: owner.id, token_hash: hash }, Int(owner.role))
}
