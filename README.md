# After a Token Leaks

This is an HTTP store for build artifacts that records every upload and download. When a machine's
token is stolen, responders report it with a suspected starting time. The store revokes the token
and lists the bytes that it read, which are the leak's *exposure*. It also quarantines, or *holds*,
what the token uploaded, the later uploads of each machine that fetched one of those files, and so
on. Responders then clear files, rebuild machines or reproduce files, and the quarantine shrinks.

## Running it

    stet build
    RESPONDERS=rita:use-a-long-random-secret tmp/main

The server listens on 127.0.0.1:8080 and keeps everything in data/, unless you set `HOST`, `PORT` or
`DATA`. `RESPONDERS` is a comma-separated list of `name:secret`. With the store still empty, play an
incident in another shell:

    as() { who=$1 route=$2; shift 2; curl -s -w '\n' -H "Authorization: Bearer $who" "127.0.0.1:8080$route" "$@"; }
    field() { sed "s/.*\"$1\":\"\([^\"]*\)\".*/\1/"; }
    rita=use-a-long-random-secret
    laptop=$(as $rita /tokens --json '{"machine":"laptop"}' | field secret)
    builder=$(as $rita /tokens --json '{"machine":"builder"}' | field secret)

    as $builder '/files?name=keys.txt' --data-binary 0123456789    # This is file 0.
    as $laptop /files/0 -r 0-5                                     # The thief reads 8 bytes,
    as $laptop /files/0 -r 3-7
    as $laptop '/files?name=lib.a' --data-binary backdoor          # and plants file 3.
    as $builder /files/3                                           # The builder fetches it,
    as $builder '/files?name=app' --data-binary linked             # and builds file 5.

    leak=$(as $rita /leaks --json '{"token":"'$laptop'","since":"2020-01-01T00:00:00Z"}' | field id)
    as $rita /leaks/$leak                     # 8 bytes are exposed, and 2 files are held.
    as $rita /leaks/$leak/quarantine/5        # This chain leads from app back to lib.a.
    as $builder /files/5                      # The download is refused with 423.
    as $rita /leaks/$leak/cleared/3 -X PUT    # Clearing lib.a frees app too,
    as $builder /files/5                      # so this prints "linked".

### Rebuilding a machine

A planted file may have stolen the tokens of any machine that fetched it. A rebuild revokes none of
them, and what they upload afterward passes as clean. So for each entry in
`GET /leaks/:id/machines`:

1. Revoke each token in its `live_tokens`, with `DELETE /tokens/:id`.
2. Wipe the machine.
3. Record the rebuild, with `POST /leaks/:id/rebuilds`, under each leak that lists the machine. That
   takes it off the list, and its `live_tokens` with it.
4. Issue it a new token, with `POST /tokens`.

### Freeing the files that a clean build reproduces

1. Issue a new token to a clean machine, with `POST /tokens`.
2. Build everything again from source on that machine, and upload it under the same names.
3. Send the token's id to `POST /leaks/:id/reproductions`, under each leak that holds the files. Ask
   again until the list is empty, since freeing one file can free the copy of another.
4. Inspect what's left in `GET /leaks/:id/quarantine`. Those files came out differently, or weren't
   built again, or their copies are held too.

A file's *copy* is a later upload with the same name and SHA-256. Each held file is paired with the
token's newest free copy. That pair is a *reproduction*, and it *counts* as a clearance only while
no leak holds the copy. So if the clean machine's token is reported too, the files are held again.

### Releasing and rolling back

A *promotion* publishes a stored file under a name, without sending or storing its bytes again. To
roll back, promote the older file. In the same shell, this releases file 5:

    release=$(as $rita /tokens --json '{"machine":"release"}' | field secret)
    as $release '/files/5/promote?name=stable' -X POST

A leak is followed through a promotion as if the machine had fetched the file and sent it back. So
**once a machine has promoted a suspect file, its later promotions are held too, even a rollback.**
Check `quarantined` in the reply. Roll back from another machine, record the rebuild first, or have
a responder clear the new file.

A promotion's event names its `source`. Check that before you clear a promoted file, since its chain
may reach the leak another way. What's read through a promotion is exposed under its *original*, the
file that was really sent.

## Routes

| Request | Who | What it does |
|-|-|-|
| `POST /files?name=…` | machines | Stores the body, up to 4 GiB, as a new file |
| `POST /files/:id/promote?name=…` | machines | Promotes a file, or answers 423 if it's held |
| `GET /files`, `GET /files?name=…` | both | Lists files, or one name's versions, newest first |
| `GET /files/:id` | both | Downloads a file or one `Range`. A machine gets 423 if it's held |
| `POST /tokens` `{machine}` | responders | Issues a token, and shows its secret once |
| `GET /tokens`, `DELETE /tokens/:id` | responders | Lists tokens, or revokes one |
| `GET /events` | responders | Lists every upload, download and decision, oldest first |
| `POST /leaks` `{token, since}` | responders | Reports a token, by its id or its secret |
| `GET /leaks`, `GET /leaks/:id` | responders | Lists leaks, or shows one's totals and decisions |
| `GET /leaks/:id/exposure` | responders | Lists the files and ranges that the token read |
| `GET /leaks/:id/quarantine` | responders | Lists the held files, each with its cause |
| `GET /leaks/:id/quarantine/:file` | responders | Shows a chain from that file back to the leak |
| `GET /leaks/:id/machines` | responders | Lists the machines whose next upload would be held |
| `PATCH /leaks/:id` `{since}` | responders | Moves the starting time |
| `PUT` or `DELETE /leaks/:id/cleared/:file` | responders | Clears a file, or takes that back |
| `POST /leaks/:id/rebuilds` `{machine, at}` | responders | Records that a machine was wiped at that time |
| `DELETE /leaks/:id/rebuilds?machine=…&at=…` | responders | Takes that back |
| `POST /leaks/:id/reproductions` `{token}` | responders | Records reproductions, and returns the new ones |
| `GET /leaks/:id/reproductions` | responders | Lists them, each with whether it `counts` |
| `DELETE /leaks/:id/reproductions/:file` | responders | Withdraws one |
| `GET /healthz` | anyone | Says that the server is up |

Times are RFC 3339, and a range's `end` isn't part of it. Lists come in pages: pass `limit` (1 to
1,000), and the last page's `next` as `from`. The machines, a chain and one file's ranges are sent
whole. NOTES.md has the finer rules.

## Limits

### What the store can't see

- **Bytes that are carried to a clean machine by hand pass as a copy,** as from a responder's
  download or an old disk. So does a promotion of a free file. A reproduction is only as good as its
  build.
- **Listings aren't recorded, and are no part of an exposure.** Assume that the thief saw every
  file's name, size and hash. A hash gives away a file that's short enough to guess.
- **A download that began before a leak's starting time counts for nothing in its exposure,** even
  if it ran past that time.
- **A download is cut off once its file is held, but what's in the network's buffers still
  arrives.** That has been up to 10 MiB, so a smaller file may arrive whole. The machine is suspect
  either way.
- **An upload's `started` leaves out some delays.** It's right to within a second, or the upload
  gets 503, but it doesn't include time in a proxy or the network, waiting to connect to a server
  with no connections to spare, or pipelined behind another request. So a rebuild can free an upload
  that was sent before the wipe, unless you revoke the machine's tokens first. If one was live, look
  in `GET /events` for its uploads since the wipe. Unless you know that they were built afterward,
  report the token, starting at the wipe.
- **The server's clock is trusted.** A file that's planted while it's behind can be missed, so
  choose an earlier starting time if you doubt it. One event while it's a year ahead dates every
  later one a year ahead, and no rebuild can follow their downloads until that year is over.
- **A download doesn't check the stored bytes,** and nothing shows that a file was changed on the
  server's disk. If you doubt the disk, compare a download with its ETag, the upload's SHA-256.
- **A journal that loses its end after a crash can lose a report,** so check `GET /leaks` then.

### Memory, disk and time

- **A machine's requests have no limit, and records never expire.** A thief can fill the memory with
  downloads, or the disk with up to 1 TiB of files, and no route frees either. So revoke a suspect
  token first, and watch the server's memory and disk.
- **A thief's promotions can use up a machine's quota for good,** since each one's whole size
  counts. The machine then needs a new name.
- **Keep the history under half of the server's memory,** which holds all of it. Past that, a report
  still takes effect, but its reply, totals and exposure may be errors. Machines get 507 once 73% is
  in use, which keeps room for decisions.
- **A full server can only save so large a leak,** since a request then gets under a fiftieth of the
  memory. A report grows with the machines that it reaches and the pairs of each leak that it
  changes, but not with the thief's own requests. With 64 MiB full, one took effect when it reached
  4,000 machines or stopped 15,000 pairs from counting, but not with 6,000 or 20,000. Making 10,000
  pairs count again failed too. If a report isn't in `GET /leaks` afterward, revoke the token,
  restart with more memory, and report it again.
- **A decision reads the whole history.** While there are reproductions, all leaks' decisions take
  turns, and each reads it once more for each leak that it changes. Uploads and downloads wait while
  pairs are being saved.
- **Each page of an exposure reads the whole history,** so a large one is slow to page through.

| On four cores | It took about |
|-|-|
| Two million downloads | 270 MB, and a second to report a leak, clear a file or restart |
| 18 million downloads | 1.3 GB, and 2.1 GB during a report |
| A decision among 1,000 rebuilds and a million downloads | A second |
| Recording 5,000 pairs among two million downloads, or a million pairs | 1.6 s, or 8 s |
| Downloads by a copy's machines of files that a leak may have reached | Half a second a million, for each leak with reproductions |

### Surprises

- An upload's `Content-Range`, `Content-Encoding` and `Content-Digest` are ignored, so its body is
  stored as it came, as a whole file.
- Withdrawing a clearance that was never made gets 204, even for an id that isn't a file. So a
  mistyped id leaves the file that you meant free.
- A promotion that repeats an idempotency key gets its first reply, which may say that `quarantined`
  is false of a file that has since been held. `GET /files` has the present answer.
- `GET /files?name=`, with an empty name, lists every file. So a script whose variable is unset gets
  the newest file of any name.

## What's proved

The proofs are about the store's records and what's worked out from them. A file is *suspect* if a
chain of uploads and downloads leads to it from an upload by the leaked token.

**Suspicion and reproductions** (src/suspicion.stet and src/vouching.stet):

- No later upload or download can make a file suspect, and none is suspect until the leaked token
  has uploaded one at or after the starting time.
- One unbroken chain keeps a file suspect, whatever else is cleared or reproduced. Clearing a file
  or recording a rebuild never makes another file suspect, under any leak.
- A machine needs a rebuild exactly when its next upload would be suspect, unless the leaked token
  makes that upload.
- No file vouches for itself: if a reproduction counts, its copy would be free without it. Which
  ones count doesn't depend on their order, or on later uploads and downloads.

**The records** (src/state_rules.stet), whichever route changes them:

- The history is only added to. An event has the time when it was recorded, but times never go back.
- An event names its caller. An upload or a download names a live token and that token's machine.
- A file's record is saved with its upload's event, under the same machine, and never changes.
- A token's only change is to be revoked, for good, and it's revoked by the time its leak is saved.
- A leak is never removed. Its starting time, clearances, rebuilds and reproductions change only
  along with decisions in the history, and just as those say.

**The quarantine,** which is looked up in a *trace* that's saved with each leak:

- A trace stays up to date, apart from the gaps below, and finds exactly the suspect files. Each
  chain is made of recorded events, in order, and ends at the leaked token.
- The quarantine refuses to record a download exactly if it's a machine's download of a suspect
  file.
- A reproduction frees a file only while no leak holds its copy, and not if another leak holds the
  file.
- The machines that are listed for a rebuild are exactly those that need one, each with a suspect
  download that it made and no rebuild since. Its `live_tokens` are exactly those that aren't
  revoked, sorted.

**Downloads and exposure:**

- Only the download route uses the function that opens a stored file. It reads just the range that
  it asked to have recorded, and only once that has succeeded.
- An original's exposed ranges have exactly the bytes that the token downloaded since the starting
  time, from it or from its promotions, and its `read_as` has exactly the promotions that were read.
  Each byte is counted once, given the check that a range lies inside its file.
- A file's original shares its stored bytes, and has no source itself.

**Promotions** (`State.promote`):

- The new file's record has its source's stored bytes, size and SHA-256, and its `source` is the
  file that was promoted. The promotion itself exposes no bytes.
- No earlier file's record changes, even if the promotion fails, and the stored bytes are left
  alone.
- Apart from the checks of the caller, the quota and the memory, it only refuses a source that's
  suspect or isn't a file.
- If the source is suspect under a leak, so is the new file, whatever rebuilds are recorded, unless
  it has itself been cleared or reproduced there.

### Where the proofs stop

- **They don't say that a report or a decision gets saved.** One that panics or runs out of memory
  may have done nothing. So after an error, look in `GET /leaks` or `GET /events`.
- A decision is traced on a snapshot, which is trusted to be an earlier state of the same store.
- Keeping traces up to date through a decision is proved of `State.decide`, the one function that
  changes a leak, and not of its routes. Another such function would need its own proof.
- They trust the store's tables and the server's clock, and start from an empty store. Rows that an
  older version saved, or that were edited outside the server, aren't checked.

### What's only checked as it runs

A change that breaks one of these is refused, and saves nothing:

- No reproduction that should count is left out, and a copy is a later upload with the same name and
  SHA-256.
- A download's range lies inside its file, and a machine keeps to its quota.
- Only responders change tokens and leaks or inspect files, and only machines upload or download.
- A starting time or a rebuild isn't in the future, and a file exists before it's cleared.

## What's only tested

- The routes are only tested: who may call each, that valid requests are accepted, what they pass to
  the proved functions, and the totals and JSON in their replies. src/model.tests compares the whole
  server with a plain model.
- Keeping a held file's bytes from a machine rests on tests too. They show that a download saves the
  right event and sends the right bytes, gets 423 whatever range or condition it has, and is cut off
  when its file is held or its token is revoked.
- Tests show that each held file is paired with the newest free copy, and that the search for the
  reproductions that count passes its check.
- They show that a file that was sent has no source, and that a promotion takes no more time or disk
  for a large file.
- They show that no later reply or log shows a token's secret, that no reply shows its hash, and
  that a machine can't tell what other tokens there are.
- They show that `started` is within a second of the request's arrival. It's only proved to be near
  enough given how long the server may have been stalled.
- They show that files, records and decisions survive crashes, disk faults, repeats and races, and
  that a request's pairs are saved all together or not at all.
- They show that decisions take effect when the memory is full and stay quick among many rebuilds,
  that uploads leave room on the disk for records, and that a start removes only unfinished uploads.
- They show that each rule on the saved data refuses a change that breaks it.

`stet prove` checks the proofs, and `stet test --scripts` runs the tests. Each script in slow/ puts
a large load on the built server for some minutes, as in `slow/large.py tmp/main`.
