// Who is calling. A handler's first parameter is one of the types here, and says who may call it.
import codec
import error
import server/auth
import server/config
import server/http { SignedIn }
import server/verbs { NoDatabase }
import ./state { database }

// These are separate jobs and not ranks, so each caller's type below asks for an exact one.
pub const cabinet_role = 0
pub const botanist_role = 1
pub const technician_role = 2

pub type StaffTokens { botanists: config.Tokens, technicians: config.Tokens }

pub fn staff_tokens() -> StaffTokens {
  StaffTokens {
    botanists: config.tokens_from_env("BOTANIST_TOKENS"),
    technicians: config.tokens_from_env("TECHNICIAN_TOKENS"),
  }
}

pub fn sign_in(tokens: StaffTokens, request: http.SignInRequest) -> auth.SignIn<Text> {
  if auth.verify_token(request.bearer(), tokens.botanists) is some(botanist) {
    return auth.by_proof(botanist, botanist_role)
  }

  if auth.verify_token(request.bearer(), tokens.technicians) is some(technician) {
    return auth.by_proof(technician, technician_role)
  }

  auth.by_hash(request.bearer(), hash => {
    name = database.state().cabinet_with_key(codec.hex(hash)) else return :unknown
    :found(cabinet_id(name), cabinet_role)
  })
}

pub fn cabinet_id(name: Str) -> Text { "cabinet:{name}" }

// A botanist or a technician.
pub check Staff {}

pub Staff is verbs.Caller<Text> {
  checks = ["staff"]
  fn admit(take by: SignedIn<Text>, _given: (), edit _tx: NoDatabase) -> Staff {
    if by.role != botanist_role and by.role != technician_role {
      fail error.forbidden(code: "staff_only")
    }

    Staff {}
  }
}

pub check Botanist { pub by: SignedIn<Text> }

pub Botanist is verbs.Caller<Text> {
  checks = ["botanist"]
  fn admit(take by: SignedIn<Text>, _given: (), edit _tx: NoDatabase) -> Botanist {
    if by.role != botanist_role { fail error.forbidden(code: "botanists_only") }
    Botanist { by }
  }
}

pub check Technician { pub by: SignedIn<Text> }

pub Technician is verbs.Caller<Text> {
  checks = ["technician"]
  fn admit(take by: SignedIn<Text>, _given: (), edit _tx: NoDatabase) -> Technician {
    if by.role != technician_role { fail error.forbidden(code: "technicians_only") }
    Technician { by }
  }
}

// The cabinet that the path names.
pub check OwnCabinet { pub by: SignedIn<Text>, pub name: Text }

pub data InPath { name: Text }

pub OwnCabinet is verbs.Caller<Text> {
  checks = ["own cabinet"]
  fn admit(take by: SignedIn<Text>, given: InPath, edit _tx: NoDatabase) -> OwnCabinet {
    if by.role != cabinet_role or by.id != cabinet_id(given.name) {
      fail error.forbidden(code: "not_this_cabinet")
    }

    OwnCabinet { by, name: given.name }
  }
}
