// Who is calling. A handler's first parameter is one of the types here, and says who may call it.
import error
import server/auth
import server/config
import server/http { SignedIn }
import server/verbs { NoDatabase }

// These are separate jobs and not ranks, so each caller's type below asks for an exact one.
const botanist_role = 1
const technician_role = 2

pub type StaffTokens { botanists: config.Tokens, technicians: config.Tokens }

pub fn staff_tokens() -> StaffTokens {
  StaffTokens {
    botanists: config.tokens_from_env("BOTANIST_TOKENS"),
    technicians: config.tokens_from_env("TECHNICIAN_TOKENS"),
  }
}

pub fn sign_in(tokens: StaffTokens, request: http.SignInRequest) -> auth.SignIn<Text> {
  if auth.verify_token(request.bearer(), tokens.botanists) is some(botanist) {
    return auth.by_proof(botanist, botanist_role)
  }

  auth.by_proof(auth.verify_token(request.bearer(), tokens.technicians), technician_role)
}

// A botanist or a technician.
pub check Staff {}

pub Staff is verbs.Caller<Text> {
  checks = ["staff"]
  fn admit(take by: SignedIn<Text>, _given: (), edit _tx: NoDatabase) -> Staff {
    if by.role != botanist_role and by.role != technician_role {
      fail error.forbidden(code: "staff_only")
    }

    Staff {}
  }
}

pub check Botanist { pub by: SignedIn<Text> }

pub Botanist is verbs.Caller<Text> {
  checks = ["botanist"]
  fn admit(take by: SignedIn<Text>, _given: (), edit _tx: NoDatabase) -> Botanist {
    if by.role != botanist_role { fail error.forbidden(code: "botanists_only") }
    Botanist { by }
  }
}

pub check Technician { pub by: SignedIn<Text> }

pub Technician is verbs.Caller<Text> {
  checks = ["technician"]
  fn admit(take by: SignedIn<Text>, _given: (), edit _tx: NoDatabase) -> Technician {
    if by.role != technician_role { fail error.forbidden(code: "technicians_only") }
    Technician { by }
  }
}
