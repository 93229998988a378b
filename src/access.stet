// Who is calling, and whose components they may see.
import settings
import server/auth
import server/config
import server/http
import server/saved_state { Tx }
import ./names { Code }

pub const supplier_role = 0
pub const designer_role = 1

// A caller who has signed in as a designer. Only the server library can make one.
pub type Designer = http.Staff<Text>

// Everyone who may sign in, as the operator has listed them.
pub type Directory { suppliers: config.Tokens, designers: config.Tokens }

pub fn Directory.from_settings() -> Directory {
  suppliers = config.tokens_from_env("SUPPLIER_TOKENS")
  designers = config.tokens_from_env("DESIGNER_TOKENS")
  if suppliers.names().any(name => Code.of(name) is none) {
    fail settings.invalid("SUPPLIER_TOKENS", "has a name that isn't a valid code")
  }

  // Either of these would make a supplier and a designer the same caller.
  if suppliers.overlaps(designers) or suppliers.names().any(name => designers.has(name)) {
    fail settings.invalid("DESIGNER_TOKENS", "shares a name or a token with SUPPLIER_TOKENS")
  }

  Directory { suppliers, designers }
}

pub fn sign_in(request: http.SignInRequest) -> auth.SignIn<Text> {
  directory = settings.Given<Directory>.get()
  if auth.verify_token(request.bearer(), directory.suppliers) is some(proof) {
    return auth.by_proof(proof, supplier_role)
  }

  auth.by_proof(auth.verify_token(request.bearer(), directory.designers), designer_role)
}

pub fn is_known_supplier(name: Str) -> Bool { settings.Given<Directory>.get().suppliers.has(name) }

// Whether a caller may learn anything about a supplier's components.
pub fn may_see(caller: http.SignedIn<Text>, supplier: Str) -> Bool {
  caller.role == designer_role or caller.id == supplier
}

// The same, for the caller that a change is being made for.
pub fn may_change(tx: Tx, supplier: Str) -> Bool {
  tx.role == designer_role or tx.user_id == supplier
}
