// Signing in, and the routes by which an admin issues and revokes tokens.

import codec
import error
import json { Json }
import server/auth
import server/config
import server/http { Request, Response, SignedIn }
import server/verbs { Verbs }
import ./access { Role }
import ./ending
import ./paging { Listing, Wanted }
import ./reserve
import ./state { database, Name, Person }

pub fn add_routes(edit router: http.Router<Text>) {
  router.read("GET /people", list)
  router.write("POST /people", add)

  // For the busiest crew this comes close to the usual limit, and a slow machine mustn't refuse it.
  router.with(http.Options { cpu: 3s }, group => group.write("DELETE /people/:id", remove))
}

pub fn sign_in(admins: config.Tokens, request: http.SignInRequest) -> auth.SignIn<Text> {
  if auth.verify_token(request.bearer(), admins) is some(proof) {
    return auth.by_proof(proof, Role.admin.rank)
  }

  auth.by_hash(request.bearer(), hash => {
    (id, person) =
      database.state().people.find(it => it.token, codec.hex(hash)) else return :unknown
    :found(id, person.role.rank)
  })
}

data NewPerson is Json { name: Name, role: Role }
data PersonView is Json { id: Text, name: Text, role: Role }

fn add(caller: SignedIn<Text>, request: Request, new: NewPerson) -> Response {
  reserve.write(request, caller, (state, tx) => {
    access.permit(tx.role, :manage_people)
    if new.role is :admin { fail error.bad_request("Admins are listed in ADMIN_TOKENS.") }

    id = tx.new_id()
    token = auth.new_token()
    state.people.insert(id, Person {
      name: new.name,
      role: new.role,
      token_hash: codec.hex(token.hash),
    })

    http.json_of(201, PersonView { id, name: new.name, role: new.role }).with_token("token", token)
  })
}

fn list(caller: SignedIn<Text>, request: Request, wanted: Wanted) -> Listing<PersonView> {
  access.permit(caller.role, :see_people)
  database.read(request, state => {
    paging.listing(state.people.all().page(wanted.from, wanted.limit, (id, person) => {
      PersonView { id, name: person.name, role: person.role }
    }))
  })
}

fn remove(caller: SignedIn<Text>, request: Request, id: Str) -> Response {
  reserve.write_emergency(request, caller, (state, tx) => {
    access.permit(tx.role, :manage_people)
    _ = error.found(state.people.get(id))
    ending.end_rounds_of(edit state, edit tx, id)
    state.people.remove(id)
    http.empty(204)
  })
}
