// The keys with which a script reads /off.txt. Stet keeps them with the accounts, and saves only a
// hash of each. It ends them when their owner is disabled or gets a new password.
import client/new_token { NewToken }
import server/api_keys
import server/auth
import server/backend { After, ShownOnce, Tx, User }
import ./state { State, database }

pub type KeyName = Text
  where not it.is_blank() and it.char_count() <= 200, "Say what it's for, in up to 200 characters."

pub data Key { key id: Text, name: Text, made_at: Moment }

export query mine(user: User) -> List<Key> {
  saved = api_keys.list(database.members(), :member(user.id))
  saved.map(it => Key { id: it.id, name: it.label, made_at: it.created_at })
}

// Returns the key's secret. This doesn't ask for the password, since a key opens less than the
// session that makes it.
export mutation make(_user: User, name: KeyName) -> After<NewKey, ShownOnce> {
  After(NewKey { name, secret: auth.new_prefixed_token("reprieve_") })
}

type NewKey { name: KeyName, secret: NewToken }

NewKey is backend.Change {
  fn save(self, user: User, edit _db: State, edit tx: Tx) -> ShownOnce {
    _ = api_keys.add(edit tx, user.http_caller(), @name, @secret)
    backend.show_once(@secret)
  }
}

export mutation revoke(edit _db: State, edit tx: Tx, id: Text) {
  api_keys.revoke(edit tx, :member(tx.user_id), id)
}
