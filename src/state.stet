// The stored data, and the rules that every change has to pass.
import error
import server/saved_state { Tx }
import server/store

pub const machine_role = 0
pub const responder_role = 1

const machine_name_bytes = ascii_set("abcdefghijklmnopqrstuvwxyz0123456789.-_")

// Each machine has one spelling, so that two of its tokens can't be taken for two machines.
pub type Machine = Text
  where 1 <= it.size <= 253 and it.bytes.all(byte => machine_name_bytes.has(byte)),
    "must be 1 to 253 lower-case letters, digits, dots, hyphens or underscores"

// `hash` is the SHA-256 of the token's secret, in hex. The secret itself isn't stored.
pub data Token { machine: Machine, hash: Text, issued: Moment, revoked: Moment? = none }

pub fn Token.is_live(self) -> Bool { @revoked is none }

pub data TokenIndexes { hash: store.Index<Text> }

pub TokenIndexes is store.Indexes<Text, Token> {
  fn add_keys(edit self, _id: Text, token: Token) { @hash.add_unique(token.hash) }
}

pub type State {
  pub tokens: store.Table<Text, Token, store.InMemory, TokenIndexes> = store.Table(),
}

pub State is store.Tables

pub const database = saved_state.Database<State>.new()

// Fails with 404 if there's no such token. One that's already revoked keeps its time.
pub fn State.revoke(edit self, token_id: Str, now: Moment) {
  token = error.found(@tokens.get(token_id))
  if token.is_live() { @tokens.put(token_id, Token { ..token, revoked: now }) }
}

pub State is saved_state.Stored {
  // This stops a request that was already under way when its token was revoked.
  fn check_caller(self, user: saved_state.AppUser, _now: Moment) {
    if user.key_hash is not none and not (@tokens.get(user.id) is some(token) and token.is_live()) {
      fail error.new(401, code: "token_revoked")
    }
  }

  fn rules(before: State, after: State, edit tx: Tx) {
    State { tokens } = after  // A new table won't compile until it's listed here.
    is_responder = tx.role == responder_role

    only_responders = tokens.all_changes(before.tokens, (_, _, _) => is_responder)
    tx.guard_rule("only a responder can change a token", only_responders)

    stays_revoked = tokens.all_changes(before.tokens, (_, was, now) => {
      old_token = was else return true
      old_token.is_live()
        and now is some(token)
        and token == Token { ..old_token, revoked: token.revoked }
    })

    tx.guard_rule("the only change to a token is that it's revoked, once", stays_revoked)
  }
}
