# After a Token Leaks

An HTTP artifact store that records every upload and ranged download. When a token is stolen,
responders give it the token and a suspected starting time. It revokes the token, reports the bytes
that it read, and quarantines what it wrote, along with the later uploads of every machine that
fetched one of those files, and so on. Responders then clear files, or record that machines were
rebuilt or that a clean build reproduced files, and the quarantine shrinks to match.

## Running it

    stet build
    RESPONDERS=rita:use-a-long-random-secret tmp/main

It listens on 127.0.0.1:8080 and keeps everything in data/, which `HOST`, `PORT` and `DATA` change.
`RESPONDERS` is a comma-separated list of `name:secret`. In another shell, play an incident:

    as() { who=$1 path=$2; shift 2; curl -s -H "Authorization: Bearer $who" "127.0.0.1:8080$path" "$@"; }
    field() { sed "s/.*\"$1\":\"\([^\"]*\)\".*/\1/"; }
    rita=use-a-long-random-secret
    laptop=$(as $rita /tokens --json '{"machine":"laptop"}' | field secret)
    builder=$(as $rita /tokens --json '{"machine":"builder"}' | field secret)

    as $builder '/files?name=keys.txt' --data-binary 0123456789    # file 0
    as $laptop /files/0 -r 0-5                                     # The thief reads 8 bytes,
    as $laptop /files/0 -r 3-7
    as $laptop '/files?name=lib.a' --data-binary backdoor          # and plants file 3.
    as $builder /files/3
    as $builder '/files?name=app' --data-binary linked             # file 5

    leak=$(as $rita /leaks --json '{"token":"'$laptop'","since":"2020-01-01T00:00:00Z"}' | field id)
    as $rita /leaks/$leak                     # 8 bytes exposed, and 2 files quarantined
    as $rita /leaks/$leak/quarantine/5        # why: app came after a download of lib.a
    as $builder /files/5                      # 423
    as $rita /leaks/$leak/cleared/3 -X PUT
    as $builder /files/5                      # linked

## Routes

| Request | Who | What it does |
|-|-|-|
| `POST /files?name=…` | machines | Stores the body, up to 4 GiB, as a new file with a new id |
| `POST /files/:id/promote?name=…` | machines | Makes a new file with that name and file `:id`'s bytes. It gets 423 if `:id` is quarantined |
| `GET /files`, `GET /files?name=…` | both | Lists files, or one name's versions, newest first |
| `GET /files/:id` | both | Downloads a file or one `Range`. A machine gets 423 if it's quarantined |
| `POST /tokens` `{machine}` | responders | Issues a token, and shows its secret once |
| `GET /tokens`, `DELETE /tokens/:id` | responders | Lists tokens, or revokes one |
| `GET /events` | responders | Lists every upload, download and decision, oldest first |
| `POST /leaks` `{token, since}` | responders | Reports a token, by its id or its secret |
| `GET /leaks`, `GET /leaks/:id` | responders | Lists leaks, or shows one's totals and decisions |
| `GET /leaks/:id/exposure` | responders | Lists the files and ranges that the token read, each under its original |
| `GET /leaks/:id/quarantine` | responders | Lists the files that the leak holds, each with its cause |
| `GET /leaks/:id/quarantine/:file` | responders | Shows a chain from that file back to the leak |
| `GET /leaks/:id/machines` | responders | Lists the machines whose next upload would be quarantined, each with its `live_tokens` |
| `PATCH /leaks/:id` `{since}` | responders | Moves the starting time |
| `PUT` or `DELETE /leaks/:id/cleared/:file` | responders | Clears a file, or takes that back |
| `POST /leaks/:id/rebuilds` `{machine, at}` | responders | Records that a machine was wiped at that time |
| `DELETE /leaks/:id/rebuilds?machine=…&at=…` | responders | Takes that back |
| `POST /leaks/:id/reproductions` `{token}` | responders | Pairs held files with that token's copies of them, and returns the new pairs |
| `GET /leaks/:id/reproductions` | responders | Lists the pairs, each with whether it `counts` |
| `DELETE /leaks/:id/reproductions/:file` | responders | Withdraws one |

Times are RFC 3339, and a range's `end` isn't part of it. Every list but the machines comes in pages:
pass `limit` (up to 1,000), and the last page's `next` as `from`. A chain, and one file's ranges,
are sent whole. `GET /healthz` is open to anyone.

A machine's download is cut off once its file is quarantined: the connection closes short of the
promised length. What was already in the network's buffers still arrives. That has been up to 10 MiB,
so a smaller file may arrive whole. The download's record stays, so the machine is suspect either way.

An upload's event has two times, wherever it's shown: `started`, when its request came in, and `at`,
when it ended. `started` is right to within a second, even if the request had to wait its turn. An
upload or a promotion that can't be dated so gets 503, and isn't stored. A link of a chain holds
unless the leak has a rebuild of that machine after the download's `at` and before the upload's
`started`. A chain ends at an upload by the leaked token whose `at` is no earlier than the leak's
`since`. `GET /leaks/:id` has the rebuilds and `since`.

The history is kept in memory as well as on disk, and is never trimmed. With two million downloads,
the server used 270 MB, and took about a second to report a leak or to restart. With 18 million it
used 1.3 GB, and 2.1 GB during a report. So keep it under half of the memory that the server may
use. Past that, a report still takes effect, with or without reproductions, but its reply, totals
and exposure may be errors. Machines get 507 once 73% is in use, which keeps room for decisions.

A decision takes about as long as a report, however many rebuilds there are. With 1,000 rebuilds and a
million downloads, each took about a second.

## Releasing and rolling back

A promotion publishes a stored file under a name without sending it or storing it again, so its size
makes no difference to how long that takes. In the same shell as above:

    release=$(as $rita /tokens --json '{"machine":"release"}' | field secret)
    id() { sed 's/[^0-9]*\([0-9]*\).*/\1/'; }
    one=$(as $builder '/files?name=app-123' --data-binary one | id)
    two=$(as $builder '/files?name=app-124' --data-binary two | id)

    good=$(as $release "/files/$one/promote?name=app" -X POST | id)    # Release app-123,
    as $release "/files/$two/promote?name=app" -X POST                 # then app-124,
    as $release "/files/$good/promote?name=app" -X POST                # and roll back.
    as $builder /files/$(as $builder '/files?name=app' | id)           # one

The new file is an upload by the caller's token. An upload's rules for names and idempotency keys
apply, and its whole size counts toward the caller's quota.

A leak is followed through a promotion just as if the machine had fetched the file and sent it back.
The history has a download of the source with the empty range from 0 to 0, which exposes nothing, and
then the upload. So if the source turns out to be suspect, the new file is held too, and the machine
is listed for a rebuild. **Its later promotions are then held as well, even a rollback,** so check
`quarantined` in the reply. Roll back from another machine, record the rebuild first, or have a
responder clear the new file.

A promotion's upload event has `source`, the id of the file that was promoted, wherever it's shown. A
chain may reach the leak by another of the machine's downloads, so check `source` before clearing.

A download of a promoted file is exposed under its *original*: the file that was really sent, however
many promotions back. The exposure has one entry for each original, with its ranges merged. Its
`read_as` has the `file` and `name` of each promoted file through which the token read any byte. Files
that were sent separately stay separate, even if their bytes are equal.

## Rebuilding a machine

A planted file may have stolen the tokens of any machine that fetched it. A rebuild revokes none of
them, and what they upload after it passes as clean. So for each entry in `GET /leaks/:id/machines`:

1. Revoke each token in its `live_tokens`, with `DELETE /tokens/:id`.
2. Wipe the machine.
3. Record the rebuild, with `POST /leaks/:id/rebuilds`, under each leak that lists the machine. That
   takes it off the list, and its `live_tokens` with it.
4. Issue it a new token, with `POST /tokens`.

## Freeing the files that a clean build reproduces

1. Issue a new token to a clean machine, with `POST /tokens`.
2. Build everything again from source on that machine, and upload it under the same names.
3. Record the reproductions: send the token's id to `POST /leaks/:id/reproductions`, under each leak
   that holds the files. Ask again until the list is empty, since freeing one file can free the copy
   of another.
4. Inspect what's left in `GET /leaks/:id/quarantine`. Those files came out differently, or weren't
   built again, or their copies are held too.

A file's copy is a later upload with the same name and SHA-256. Each file that the leak holds is
paired with the token's newest copy that no leak holds. The pair acts as a clearance under that leak,
but only while no leak holds the copy, and files can't vouch for themselves or for each other. So if
the clean machine's token is reported too, the files are held again, along with whatever they reached
meanwhile. The pairs stay recorded, and count again if their copies are freed.

While there are reproductions, all leaks' decisions take turns. Each reads the history once to find
those that count, and once more for each leak whose findings or counting reproductions change. With
two million downloads, a clearance took 0.9 s before there were any, and recording 5,000 pairs took
1.6 s. Recording a million took 8 s, and uploads and downloads wait while the pairs are being saved.
If the machines behind a copy had downloaded files that a leak may have reached, each leak with
reproductions also goes through those downloads, at about half a second a million.

## Limits

- **The store can't tell a real build from bytes that were carried over by hand.** If someone takes a
  planted file to the clean machine without that machine downloading it, say from a responder's
  download or an old disk, its upload passes as a copy. A reproduction is only as good as the build.
  A promotion of a free file passes as a copy too, though nothing was built.
- **Listings aren't recorded, and are no part of an exposure.** Assume that the thief saw every file's
  name, size and hash, whatever the report says. A hash gives away a file that's short enough to
  guess.
- **A machine's requests have no limit, and records never expire.** Until their token is revoked, a
  thief can fill the memory with downloads, or the disk with up to 1 TiB of files, and no route frees
  either. So revoke a suspect token first, and watch the server's memory and disk.
- **A full server only has room to save so large a leak.** A request then gets under a fiftieth of
  the memory. A thief's own uploads and downloads don't make a report any larger, but the machines that
  it reached do, and so do the pairs of each leak that it changes. With 64 MiB full, a report took
  effect when it reached 4,000 machines or stopped 15,000 pairs from counting, and not with 6,000 or
  20,000. Making 10,000 pairs count again failed too. So if a report isn't in `GET /leaks` afterward,
  revoke the token with `DELETE /tokens/:id`, restart with more memory, and report it again.
- **`started` leaves out a delay that the store can't see.** That's time in a proxy or the network,
  waiting to connect to a server that has no connections to spare, or pipelined behind another request
  that's still being answered. Such an upload can be dated after a wipe that it was sent before, and
  the rebuild would free it. So revoke a machine's tokens before you wipe it, which refuses whatever it
  still has under way. If it was wiped with a token live, look in `GET /events` for that token's
  uploads since the wipe. Unless you know that they were built afterward, report the token, starting
  at the wipe, which holds them.
- **The server's clock is trusted.** A file that's planted while the clock is behind can be dated
  before a leak's starting time, and missed, so choose an earlier time if you doubt the clock. One
  event while it's a year ahead dates every later one a year ahead, and no rebuild can then follow
  their downloads until that year is over.
- **A download doesn't check the stored bytes.** A file that's changed on the server's disk is sent as
  it is, and no record or quarantine shows that. If someone may have reached the disk, compare a
  download with its ETag, which is the upload's SHA-256.

## What's proved

The proofs are about the store's records and what's worked out from them. The routes' requests and
replies, and the files' bytes on disk, are only tested.

**Which files are suspect** (src/suspicion.stet). A leak has reached a file, which is then *suspect*,
if a chain of uploads and downloads leads to it from an upload by the leaked token. For any history:

- No later upload or download can make a file suspect, and no file is suspect until the leaked
  token has uploaded one at or after the starting time.
- A file is suspect as long as it has one unbroken chain to the leak, whatever else is cleared or
  reproduced. Clearing a file or recording a rebuild never makes another file suspect, under any
  leak.
- A machine needs a rebuild exactly when its next upload would be suspect, unless the leaked token
  makes that upload.

**Which reproductions count** (src/vouching.stet). Start with none, count each one whose copy no leak
then holds, and repeat. For any history:

- No file vouches for itself, directly or by way of others. If a reproduction counts, its copy would
  be free even if that reproduction had never been recorded.
- Which ones count doesn't depend on the order in which they were recorded, and no later upload or
  download changes it.

**The records** (src/state_rules.stet). These hold whichever route changes the records, and are also
checked on every change:

- The history is only added to. An event has the time when it was recorded, but times never go back.
- An event names the caller who made the request. An upload or a download also names that token's
  machine, and the token hasn't been revoked.
- A file's record is saved along with its upload's event, under the same machine, and never changes.
- A token's only change is to be revoked, for good. A token is revoked by the time its leak is saved.
- A leak is never removed. Its starting time, clearances, rebuilds and reproductions only change along
  with a decision in the history, and just as that decision says.

**The quarantine.** Each leak is saved with a *trace*, from which the server looks up what it holds.
Every trace stays up to date, apart from the gaps under "Where the proofs stop". So:

- The trace finds exactly the suspect files, and the chain that it gives for each is made of
  recorded events, in order, and ends at the leaked token.
- When a download is to be recorded, the quarantine refuses it exactly if it's a machine's download
  of a suspect file. The route makes its own checks too, before and while it sends, and those are only
  tested.
- A reproduction frees a file only while no leak holds its copy, and not if another leak still holds
  the file. It's proved that none is counted wrongly. That none is left out is checked on every
  decision, which fails otherwise.
- The list of machines to rebuild has exactly those that need it, each with a suspect download that
  it made and no rebuild since. A machine's `live_tokens` are exactly its tokens that aren't revoked,
  sorted.

**Downloads and exposure.**

- The download route reads just the range that it asked to have recorded, and only once that step
  has succeeded. That the step saves the right event, and that the right file is opened, is only
  tested. So keeping a quarantined file's bytes from a machine rests on tests as well as on proofs.
- No other route uses the function that opens a stored file.
- An original's exposed ranges have exactly the bytes that the token downloaded, at or after the
  starting time, from it or from any file that was promoted from it. Its count has each byte once,
  given the check, below, that a range lies inside its file.
- Its `read_as` has exactly the promoted files that any of those bytes were read from.
- A file's original shares its stored bytes, and has no source itself. That a file that was sent has
  no source rests on its random name on disk, and is only tested.

**Promotions** (`State.promote`).

- The new file's record points to its source's stored bytes, and has the same size and SHA-256. No
  earlier file's record changes, even if the promotion fails, and its route leaves the stored bytes
  alone.
- The `source` that's worked out for the new file is the one that was promoted.
- It only refuses a source that isn't a file, or that's suspect. The caller, the quota and the room in
  memory are checked separately.
- The promotion itself exposes no bytes.
- Whenever the source is suspect under a leak, so is the new file, whatever rebuilds are recorded,
  unless it has itself been cleared or reproduced there.

### Where the proofs stop

- **They don't say that a report or a decision gets saved.** One that panics or runs out of memory may
  have done nothing. So after an error, look in `GET /leaks` for a report, and in `GET /events` for
  another decision.
- **A decision is traced on a snapshot of the store,** so that it doesn't hold up other requests. It's
  taken on trust that the snapshot is an earlier state of the same store.
- Keeping traces up to date through a decision is proved of `State.decide`, the one function that
  changes a leak, and not of its routes. Another function that changed a leak would need its own
  proof. Only src/state.stet and src/state_rules.stet can have one.
- They take the store's tables and the server's clock on trust.
- They start from an empty store. Rows that an older version saved, or that were edited outside the
  server, aren't checked.

## What's only checked on every change

A change that breaks one of these is refused, and saves nothing:

- A download's range lies inside its file.
- Only responders change tokens and leaks, or are recorded as inspecting a file, and only machines
  are recorded as uploading or downloading one.
- A starting time or a rebuild isn't in the future, and a file exists before it's cleared.
- A reproduction's copy is a later upload with the same name and SHA-256.
- A machine keeps to its quota.

## What's only tested

- The routes: who may call each, that valid requests are accepted, that they pass the proved
  functions the right values, such as when an upload began, and the totals and JSON in their replies.
  src/model.tests compares the server with a plain model, in its history, quarantines, chains,
  exposures, sources, reproductions and machines to rebuild. Its steps include every kind of decision,
  promotions, and downloads and rebuilds during an upload. It also checks each chain by the times that
  are shown, and that a machine's `live_tokens` are just those that still sign in.
- That each held file is paired with the token's newest free copy, and that the search for those that
  count passes its check.
- That each download saves an event with its file and range, and that the bytes that are sent are the
  ones that were uploaded.
- That a promoted file and its source both download whole after crashes, disk faults and repeats, and
  that a promotion takes no more time or disk for a large file.
- That a download is cut off when its token is revoked, and a machine's when any decision quarantines
  its file, while other downloads run to their end. The proofs only cover a download's start.
- That a machine gets 423 for a quarantined file whatever range or condition it sends.
- That no later reply shows a token's secret or its hash, that the log doesn't show a secret that's
  sent as a token's id, and that a machine can't tell what other tokens there are.
- That `started` is within a second of the request's arrival, or else it gets 503. It's only proved
  that the time that's chosen is near enough, given how long the server may have been stalled.
- That every kind of decision takes effect when the memory is full, and stays quick among many
  rebuilds.
- That uploads leave room on the disk for records, and that a start removes only unfinished ones.
- That uploads, records and reports survive crashes and disk faults, that a request's pairs are saved
  all together or not at all, and that requests that race don't undo each other.
- That each rule on the saved data refuses a change that breaks it.

test/incident.sh runs the built server, test/memory.py makes decisions once it's full, and
test/waiting.py holds up its uploads. `slow/large.py tmp/main` runs the largest file and its
promotions, a million downloads and a thousand leaks through it, and `slow/flood.py tmp/main` reports
a leak after six million downloads. `slow/reproduce.py tmp/main` times 5,000 reproductions on a long
history, among a thousand leaks, and beside a line of 1,000 that each rest on the last.
`slow/memory.py tmp/main` reports thieves who have filled 128 MiB, and decides among 100 leaks with
reproductions. `slow/rebuilds.py tmp/main` times a runner's 1,000 rebuilds. Each takes a few minutes.
