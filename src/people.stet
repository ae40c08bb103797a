// Signing in, and the routes by which an admin issues tokens.

import codec
import error
import json { Json }
import server/auth
import server/config
import server/http { Request, Response, SignedIn }
import server/verbs { Verbs }
import ./access { Role }
import ./state { database, Name, Person }

pub fn add_routes(edit router: http.Router<Text>) { router.write("POST /people", add) }

pub fn sign_in(admins: config.Tokens, request: http.SignInRequest) -> auth.SignIn<Text> {
  if auth.verify_token(request.bearer(), admins) is some(proof) {
    return auth.by_proof(proof, Role.admin.rank)
  }

  auth.by_hash(request.bearer(), hash => {
    (id, person) =
      database.state().people.find(it => it.token, codec.hex(hash)) else return :unknown
    :found(id, person.role.rank)
  })
}

data NewPerson is Json { name: Name, role: Role }
data PersonView is Json { id: Text, name: Text, role: Role }

fn add(caller: SignedIn<Text>, request: Request, new: NewPerson) -> Response {
  database.write(request, caller, (state, tx) => {
    access.permit(tx.role, :manage_people)
    if new.role is :admin { fail error.bad_request("Admins are listed in ADMIN_TOKENS.") }

    id = tx.new_id()
    token = auth.new_token()
    state.people.insert(id, Person {
      name: new.name,
      role: new.role,
      token_hash: codec.hex(token.hash),
    })

    http.json_of(201, PersonView { id, name: new.name, role: new.role }).with_token("token", token)
  })
}
