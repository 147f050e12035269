// Who is calling, and what they may do. A handler's first parameter is one of the checks below.
import codec
import error
import server/auth
import server/config
import server/http { SignedIn }
import server/verbs { NoDatabase }
import ./state { database, Grant, Program, State }

// An admin's token comes from a setting. Everyone else has a key that an admin issued.
pub type Role = admin | holder(Grant)

// A holder's id is their key's, which `State.rules` relies on.
pub data Client { id: Text, role: Role }

pub fn sign_in(request: http.SignInRequest, admins: config.Tokens) -> auth.SignIn<Client> {
  if auth.verify_token(request.bearer(), admins) is some(proof) {
    return auth.by_proof_lookup_with_id(
      proof,
      admin => :found(Client { id: "admin:{admin.id}", role: :admin }, 0),
      client => client.id,
    )
  }

  auth.by_hash_with_id(request.bearer(), hash => find_holder(codec.hex(hash)), client => client.id)
}

fn find_holder(token_hash: Str) -> auth.LookupResult<Client> {
  (id, key) = database.state().keys.find(it => it.token_hash, token_hash) else return :unknown
  :found(Client { id, role: :holder(key.grant) }, 0)
}

fn not_allowed() -> error.Error {
  error.forbidden("your key isn't for this", code: "not_allowed")
}

// Manages keys and the panel.
pub check Admin { pub caller: SignedIn<Client> }

pub Admin is verbs.Caller<Client> {
  checks = ["admin"]
  fn admit(take by: SignedIn<Client>, _given: (), edit _tx: NoDatabase) -> Admin {
    if by.id.role is not :admin { fail not_allowed() }
    Admin { caller: by }
  }
}

// Says what the programs are and when they aired. An admin may too, to correct a mistake.
pub check Playout { pub caller: SignedIn<Client> }

pub Playout is verbs.Caller<Client> {
  checks = ["playout"]
  fn admit(take by: SignedIn<Client>, _given: (), edit _tx: NoDatabase) -> Playout {
    if by.id.role is not :admin | :holder(:playout) { fail not_allowed() }
    Playout { caller: by }
  }
}

// Sees results for any programs. Admins don't, unless they issue themselves a key.
pub check Researcher {}

pub Researcher is verbs.Caller<Client> {
  checks = ["researcher"]
  fn admit(take by: SignedIn<Client>, _given: (), edit _tx: NoDatabase) -> Researcher {
    if by.id.role is not :holder(:researcher) { fail not_allowed() }
    Researcher {}
  }
}

// Sees summaries of their own programs. The name is private, so a handler can't test it by itself.
pub check Producer { name: Text }

pub Producer is verbs.Caller<Client> {
  checks = ["producer"]
  fn admit(take by: SignedIn<Client>, _given: (), edit _tx: NoDatabase) -> Producer {
    :holder(:producer(own)) = by.id.role else fail not_allowed()
    Producer { name: own.producer }
  }
}

pub spec fn Producer.owns(self, program: Program) -> Bool { program.producer == @name }

// Someone else's program gets 404, as if it didn't exist.
pub fn Producer.own_program(self, state: State, id: Str) -> Program {
  claim succeeds == (state.programs.row(id) is some(program) and @owns(program))
  claim if succeeds { state.programs.row(id) == result }

  if state.programs.get(id) is some(program) and program.producer == @name { return program }
  fail error.not_found()
}

// A meter. Which one it is comes from its key, and never from the request.
pub check Reporter { pub caller: SignedIn<Client>, pub home: Text, pub meter: Text }

pub Reporter is verbs.Caller<Client> {
  checks = ["meter"]
  fn admit(take by: SignedIn<Client>, _given: (), edit _tx: NoDatabase) -> Reporter {
    :holder(:meter(own)) = by.id.role else fail not_allowed()
    Reporter { home: own.home, meter: own.meter, caller: by }
  }
}

// Anyone but a meter. `may_list` says which programs they see.
pub check CatalogReader { pub role: Role }

pub CatalogReader is verbs.Caller<Client> {
  checks = ["not_meter"]
  fn admit(take by: SignedIn<Client>, _given: (), edit _tx: NoDatabase) -> CatalogReader {
    if by.id.role is :holder(:meter(_)) { fail not_allowed() }
    CatalogReader { role: by.id.role }
  }
}

pub fn may_list(role: Role, program: Program) -> Bool {
  // A producer sees their own programs and no others.
  claim if role is :holder(:producer(own)) { result == (program.producer == own.producer) }

  match role {
    :admin | :holder(:playout | :researcher) => true
    :holder(:producer(own)) => program.producer == own.producer
    :holder(:meter(_)) => false
  }
}
