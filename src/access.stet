// Who is calling, and what they may do. A handler's first parameter is one of the checks below.
import server/auth
import server/config
import server/http { SignedIn }
import server/verbs { NoDatabase }

pub data Client { id: Text }

pub fn sign_in(request: http.SignInRequest, admins: config.Tokens) -> auth.SignIn<Client> {
  auth.by_proof_lookup_with_id(
    auth.verify_token(request.bearer(), admins),
    proof => :found(Client { id: "admin:{proof.id}" }, 0),
    client => client.id,
  )
}

pub check Admin { pub caller: SignedIn<Client> }

pub Admin is verbs.Caller<Client> {
  checks = ["admin"]
  fn admit(take by: SignedIn<Client>, _given: (), edit _tx: NoDatabase) -> Admin {
    Admin { caller: by }
  }
}
