// The tokens that machines sign in with.
import codec
import json { Json }
import server/auth
import server/config
import server/http { Request, Response, Staff }
import server/verbs { Verbs }
import ./paging
import ./state { database, machine_role, responder_role, Machine, Token }

pub fn add_routes(edit router: http.Router<Text>) {
  router.write("POST /tokens", issue)
  router.read("GET /tokens", list)
  router.write("DELETE /tokens/:id", revoke)
}

// A responder's id is their name, and a machine's is the id of the token that it sent.
pub fn sign_in(responders: config.Tokens, request: http.SignInRequest) -> auth.SignIn<Text> {
  if auth.verify_token(request.bearer(), responders) is some(proof) {
    return auth.by_proof(proof, responder_role)
  }

  auth.by_hash(request.bearer(), hash => {
    (id, token) = database.state().tokens.find(it => it.hash, codec.hex(hash)) else return :unknown
    if token.is_live() { :found(id, machine_role) } else { :unknown }
  })
}

data NewToken is Json { machine: Machine }
data TokenView is Json { id: Text, machine: Text, issued: Moment, revoked: Moment? }

fn view_of(id: Str, token: Token) -> TokenView {
  TokenView { id, machine: token.machine, issued: token.issued, revoked: token.revoked }
}

fn issue(responder: Staff<Text>, request: Request, new: NewToken) -> Response {
  secret = auth.new_token()
  database.write(request, responder, (state, tx) => {
    id = tx.new_id()
    token = Token { machine: new.machine, hash: codec.hex(secret.hash), issued: tx.now }
    state.tokens.insert(id, token)
    http.json_of(201, view_of(id, token)).with_token("secret", secret)
  })
}

data TokenPage is Json { tokens: List<TokenView>, next: Text? }

fn list(_: Staff<Text>, request: Request, wanted: paging.Wanted) -> TokenPage {
  database.read(request, state => {
    page = state.tokens.all().page(wanted.from, wanted.limit, (id, token) => view_of(id, token))
    TokenPage { tokens: page.items, next: page.next }
  })
}

fn revoke(responder: Staff<Text>, request: Request, id: Str) -> Response {
  database.write(request, responder, (state, tx) => {
    state.revoke(id, tx.now)
    tx.log_after_commit("{tx.user_id} revoked token {id}")
    http.empty(204)
  })
}
