// Matches the files that a leak holds with the copies that a token has uploaded.
import json { Json }
import ./state { State, StoredFile }
import ./tracing { Holders, Lookup, Trace }

pub data Pair { file: Int, copy_id: Int }
pub Pair is Json { copy_id as "copy" }

// What a file has in common with its copies.
data Likeness { name: Text, sha256: Text }

fn likeness_of(state: State, file: Int) -> Likeness {
  stored = state.files.get(file) else panic("every upload has a file")
  Likeness { name: stored.name, sha256: stored.contents.sha256 }
}

fn is_uploaded_by(state: State, file: Int, token: Str) -> Bool {
  state.history.get(file)?.action is some(:upload(upload)) and upload.token == token
}

// Pairs each file that the leak holds with the token's newest copy that no leak holds, if it has
// one. The pairs are in order of file.
pub fn find_pairs(state: State, leak: Trace, token: Str) -> List<Pair> {
  lookup = Lookup(leak)
  held = state.files.all().keys().filter(file => lookup.holds(state.history, file))
  wanted = Set.of(held.map(file => likeness_of(state, file)))

  var newest = Map<Likeness, Int>()
  leaks = state.leaks.all().values()
  holders = Holders(leaks)
  uploads = state.files.all_with_key(it => it.machine, state.machine_of(token)).keys()
  for upload in reverse uploads {
    likeness = likeness_of(state, upload)
    if not wanted.has(likeness) or newest.has(likeness) { continue }
    if is_uploaded_by(state, upload, token) and not holders.hold(state.history, upload) {
      newest[likeness] = upload
    }
  }

  held.filter_map(file => {
    copy_id = try newest.get(likeness_of(state, file))

    // An earlier upload isn't a copy, since a thief could have brought back an old version.
    if copy_id > file { Pair { file, copy_id } } else { none }
  })
}
