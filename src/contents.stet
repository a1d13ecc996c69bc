// The bytes of uploaded files, which are kept in DATA/files. They're synced to disk before the
// change that refers to them, so a crash can leave some that no row has, but never the reverse.
import codec
import error
import file_changes
import io
import settings
import sha256
import unix
import server/http

// An upload can't take the disk's last bytes, since downloads and reports need room for records.
const reserved_bytes = 64 << 20

// `key` is its name on disk, which is random. A promoted file has the same one as its source.
pub data Contents { key: Text, size: Size, sha256: Text }

fn folder() -> Path {
  data = (settings.path("DATA") catch _ { panic("the store was opened in DATA") }) else "data"
  "{data}/files"
}

// Makes the folder, and removes the uploads that an earlier run didn't finish. Call this at
// startup, after opening the store, which keeps a second server from using the same data.
pub fn prepare_folder(keys_in_use: Set<Text>) {
  io.make_folders(folder())
  _ = file_changes.remove_temps(folder())

  // These may be the only copies of files whose rows are still in a backup.
  unknown = io.list_names(folder()).filter(name => not keys_in_use.has(name))
  if not unknown.is_empty() {
    examples = unknown.first_items(10).join(" ")
    Log.line("keeping {unknown.size} files in {folder()} that have no record, such as {examples}")
  }
}

// Saves a request's body. If this fails, nothing is kept.
pub fn receive(request: http.Request, edit out: http.Stream) -> Contents {
  key = codec.hex(Random.bytes(16))
  var hash = sha256.Sha256.new()
  io.save_with("{folder()}/{key}", add => out.each_chunk(request, chunk => {
    hash.add(chunk)
    add(chunk)
    check_reserve()
  })) catch io.Error(failure) {
    fail failure.no_effect_error()
  }

  // The last bytes only reach the disk as the save ends.
  received = Contents { key, size: hash.size(), sha256: codec.hex(hash.digest()) }
  check_reserve() catch failure {
    received.discard()
    fail failure
  }

  received
}

// This follows each write, since a client can stop sending at any point and hold what it has taken.
fn check_reserve() {
  :ok(space) =
    FileInfo.disk_space(folder()) else fail error.unavailable("the disk's free space is unknown")

  // Some file systems report only zeros.
  if space.total > 0 and space.available < reserved_bytes {
    fail error.new(507, "the disk is nearly full", code: "full")
  }
}

// Removes contents that no row was saved for.
pub fn Contents.discard(self) {
  as_cleanup(() => io.remove("{folder()}/{@key}")) catch failure {
    Log.line("couldn't remove an unused upload: {failure}")
  }
}

// A stored file that's missing from the disk is the server's fault, so it mustn't become a 404.
pub fn Contents.open(self) -> io.File {
  io.open("{folder()}/{@key}") catch failure {
    fail error.other("couldn't open a stored file: {failure}")
  }
}
