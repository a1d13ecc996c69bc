# After a Token Leaks

An HTTP artifact store that records every upload and ranged download. When a token is stolen,
responders give it the token and a suspected starting time. It revokes the token, reports the bytes
that it read, and quarantines what it wrote, along with the later uploads of every machine that
fetched one of those files, and so on. Responders then clear files or record that machines were
rebuilt, and the quarantine shrinks to match.

## Running it

    stet build
    RESPONDERS=rita:use-a-long-random-secret tmp/main

It listens on 127.0.0.1:8080 and keeps everything in data/, which `HOST`, `PORT` and `DATA` change.
`RESPONDERS` is a comma-separated list of `name:secret`. In another shell, play an incident:

    as() { who=$1 path=$2; shift 2; curl -s -H "Authorization: Bearer $who" "127.0.0.1:8080$path" "$@"; }
    field() { sed "s/.*\"$1\":\"\([^\"]*\)\".*/\1/"; }
    rita=use-a-long-random-secret
    laptop=$(as $rita /tokens --json '{"machine":"laptop"}' | field secret)
    builder=$(as $rita /tokens --json '{"machine":"builder"}' | field secret)

    as $builder '/files?name=keys.txt' --data-binary 0123456789    # file 0
    as $laptop /files/0 -r 0-5                                     # The thief reads 8 bytes,
    as $laptop /files/0 -r 3-7
    as $laptop '/files?name=lib.a' --data-binary backdoor          # and plants file 3.
    as $builder /files/3
    as $builder '/files?name=app' --data-binary linked             # file 5

    leak=$(as $rita /leaks --json '{"token":"'$laptop'","since":"2020-01-01T00:00:00Z"}' | field id)
    as $rita /leaks/$leak                     # 8 bytes exposed, and 2 files quarantined
    as $rita /leaks/$leak/quarantine/5        # why: app came after a download of lib.a
    as $builder /files/5                      # 423
    as $rita /leaks/$leak/cleared/3 -X PUT
    as $builder /files/5                      # linked

## Routes

| Request | Who | What it does |
|-|-|-|
| `POST /files?name=…` | machines | Stores the body, up to 4 GiB, as a new file with a new id |
| `GET /files`, `GET /files?name=…` | both | Lists files, or one name's versions, newest first |
| `GET /files/:id` | both | Downloads a file or one `Range`. A machine gets 423 if it's quarantined |
| `POST /tokens` `{machine}` | responders | Issues a token, and shows its secret once |
| `GET /tokens`, `DELETE /tokens/:id` | responders | Lists tokens, or revokes one |
| `GET /events` | responders | Lists every upload, download and decision, oldest first |
| `POST /leaks` `{token, since}` | responders | Reports a token, by its id or its secret |
| `GET /leaks`, `GET /leaks/:id` | responders | Lists leaks, or shows one's totals and decisions |
| `GET /leaks/:id/exposure` | responders | Lists the files and ranges that the token read |
| `GET /leaks/:id/quarantine` | responders | Lists the files that the leak holds, each with its cause |
| `GET /leaks/:id/quarantine/:file` | responders | Shows a chain from that file back to the leak |
| `GET /leaks/:id/machines` | responders | Lists the machines whose next upload would be quarantined |
| `PATCH /leaks/:id` `{since}` | responders | Moves the starting time |
| `PUT` or `DELETE /leaks/:id/cleared/:file` | responders | Clears a file, or takes that back |
| `POST /leaks/:id/rebuilds` `{machine, at}` | responders | Records that a machine was wiped at that time |
| `DELETE /leaks/:id/rebuilds?machine=…&at=…` | responders | Takes that back |

Times are RFC 3339, and a range's `end` isn't part of it. Every list but the machines comes in pages:
pass `limit` (up to 1,000), and the last page's `next` as `from`. `GET /healthz` is open to anyone.

The history is kept in memory as well as on disk, and is never trimmed. With two million downloads,
the server used 270 MB, and took about a second to report a leak or to restart.

## What's proved

src/suspicion.stet defines which files a leak has reached. These hold for any history:

- No later upload or download can make a file suspect, and no file is suspect until the leaked
  token has uploaded one at or after the starting time.
- A file is suspect as long as it has one unbroken chain to the leak, whatever else is cleared.
  Clearing a file or recording a rebuild never makes another file suspect.
- The trace finds exactly the suspect files, and the chain that it gives for each is made of
  recorded events, in order, and ends at the leaked token.
- If every leak's trace is up to date, a machine's download is refused exactly when some leak has
  reached the file. Recording an event keeps the traces up to date, and saving one leak's trace
  leaves the others alone.
- The ranges that are found for a file have exactly the bytes that the token downloaded since the
  starting time, and their count has each byte once.

The proofs take the store's tables on trust, and say nothing of a call that panics.

## What's checked on every change

The history is only added to, and files never change. No machine's download of a quarantined file is
recorded. Only responders change tokens and leaks, and a leaked token is revoked for good.

## What's only tested

- The routes: who may call each, that they pass the proved functions the right values and save the
  trace that was worked out, and the totals and JSON in their replies. src/model.tests compares the
  server with a plain model.
- That the bytes that are sent are the ones that were recorded, and that the record comes first.
- That uploads, records and reports survive crashes and disk faults, and that requests that race
  don't undo each other.

test/incident.sh runs the built server. `slow/large.py tmp/main` runs the largest file and a million
downloads through it, in a few minutes.
