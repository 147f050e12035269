// The stored data, and the rules that every change to it has to keep.
import error
import json { Json }
import server/saved_state { Tx }
import server/store
import ./names { Name, Title }

pub data Program { title: Title, producer: Name }

// What a key lets its holder do.
pub type Grant = playout | researcher | producer(ForProducer)
pub Grant is Json { tag = :member("role") }

pub data ForProducer { producer: Name }

pub data Key { label: Title, grant: Grant, token_hash: Text }
pub data KeyIndexes { token_hash: store.Index<Text> }

pub KeyIndexes is store.Indexes<Text, Key> {
  fn add_keys(edit self, _id: Text, key: Key) { @token_hash.add_unique(key.token_hash) }
}

pub type State {
  pub keys: store.Table<Text, Key, store.InMemory, KeyIndexes> = store.Table(),
  pub programs: store.Table<Text, Program> = store.Table(),
}

pub State is store.Tables

pub const database = saved_state.Database<State>.new()

pub State is saved_state.Stored {
  fn rules(_before: State, after: State, edit _tx: Tx) {
    // A new table won't compile until it's listed here.
    State { keys: _, programs: _ } = after
  }

  // A key may be revoked while a request that used it is still running.
  fn check_caller(self, user: saved_state.AppUser, _now: Moment) {
    hash = user.key_hash else return
    if @keys.find(it => it.token_hash, hash) is none { fail error.new(401, code: "key_revoked") }
  }
}
