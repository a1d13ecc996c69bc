# Notes

## Open questions
None.

## Rules that must always hold
1. No byte leaves the store, and no file enters it, without a record that survives a crash.
2. The history is only added to, and its times never go back. Each event names its caller, and a
   token's machine. A download's range lies inside its file.
3. A report revokes its token, which can then do nothing more, and quarantines what it reached. It
   does so even when a thief has filled the memory and leaks have reproductions, apart from the
   limit on a decision's size in README.md.
4. Every file that a leak has reached is quarantined. Once the decision that holds it has been
   answered, no machine gets any more of it, apart from what was already on its way.
5. Suspicion travels only forward in time.
6. Every quarantined file has a recorded chain that leads to the leak, and a responder can check
   each link from the times that the store shows.
7. Every byte that a leaked token read is reported under its original, and counted once, however the
   downloads overlap.
8. Only responders can change a quarantine. A leak is never removed, and its findings change only as
   a decision in the history says.
9. Clearing or reproducing one file never frees another that a different chain still reaches, or any
   file that another leak still holds.
10. A reproduction frees a file only while no leak holds its copy, and no file vouches for itself,
    directly or by way of others.
11. The machines to rebuild are just those whose next upload would be quarantined. Each is shown
    with exactly its working tokens, and never a secret or its hash.
12. A rebuild never separates a download from an upload that reached the server over a second before
    the wipe, apart from the limit that README.md gives.
13. A promoted file has exactly its source's bytes, also after a crash. A promotion never changes or
    damages its source, whether it succeeds, fails or is repeated.
14. A promotion is no way out of the quarantine. A leak that holds a file also holds what was
    promoted from it, whatever rebuilds are recorded, unless that has itself been cleared or
    reproduced. The machine that promoted it is suspect too, though it got no bytes.

## Other rules
### Suspicion
- Any download of a suspect file makes a machine suspect, even one byte or a 304. Suspicion follows
  the machine, so a new token doesn't help it.
- A leak alone doesn't make the token's own machine suspect. The token's downloads of suspect files
  do, since the store can't tell the thief from the machine.
- An upload's event has `started`, when its request came in, and `at`, when it ended. It's placed in
  the history when it ends, so a download during it counts.
- A link of a chain holds unless the leak has a rebuild of that machine after the download's `at`
  and before the upload's `started`. One in the same millisecond as either doesn't break it. A chain
  ends at an upload by the leaked token whose `at` is no earlier than the leak's `since`.
- A promotion is recorded as a download of its source's empty range from 0 to 0, and then an upload.
- A download that's cut short counts as exposing all that it asked for. A request for several ranges
  gets the whole file, and counts as that.
- An exposure has one entry for each original, with its ranges merged. Files that were sent
  separately stay separate, even if their bytes are equal.

### Decisions
- A token has one leak, with the token's id. Reporting it again with another time gets 409.
- A clearance, a rebuild or a reproduction counts only under its own leak.
- Clearing a file frees it whichever of that leak's chains reach it, along with what was suspect
  only through it. It succeeds even if the leak doesn't hold the file. The machine that uploaded the
  file stays suspect, and clearing a promoted file doesn't clear its source.
- A rebuild frees nothing that the leaked token uploaded.
- A starting time or a rebuild can't be in the future, and a file can't be cleared before it exists.
  If the clock is set back past such a time while the request is under way, it gets 409.
- The decisions' routes ignore idempotency keys. Repeating one does nothing more, except that asking
  for reproductions again may find more, and lists only those.
- A leak's decisions take turns. One that gets 503 can be sent again.

### Reproductions
- A file that's built again frees nothing until a responder records it as a reproduction.
- Reproductions take a token's id, which may be revoked. Its secret gets 404.
- Files are paired by the quarantine as it was when the request got its turn.
- A file has one reproduction under a leak, which is kept apart from its clearance. One that
  replaces another adds only its own `reproduction_recorded`. Several files can share a copy.
- The reproductions that count are found by starting with none, counting each one whose copy no leak
  then holds, and repeating.
- A decision under any leak can make a reproduction stop counting, which also holds whatever its
  file reached meanwhile. The pair stays recorded, and counts again if its copy is freed. Either is
  done by the time that the decision is answered, and adds no event of its own.

### Uploads and downloads
- A request has reached the server when the last of its headers has. If the server was stalled just
  before it read one, `started` is up to 0.9 s earlier than the read. After a stall of nearly 2 s or
  more, it gets 503 and can be sent again.
- If the clock is set back, events get the last event's time until it catches up.
- An upload that's under way when its token is revoked isn't stored. It gets 401 when it ends, or
  504 if the check of its token every 30 s cuts it off first.
- When a download is cut off, the connection closes short of the promised length, and the record
  stays as it was. One that's paused for as long as the file is held goes on afterward.
- If a download can't be recorded, as on a full disk, it's refused. HEAD isn't served.
- A promotion has an upload's rules for names and idempotency keys, so a repeat records nothing.
- A file's id is its event's number, so machines can tell how many events came between two uploads.
- A `+` in a name's query is a space, so libstdc++.a has to be sent as `libstdc%2B%2B.a`.
- A machine may store 1 TiB in a million files, and then gets 409. An upload gets 507 as soon as it
  leaves under 64 MiB of the disk free, even partway through. A promotion only needs room for its
  records, as a download does.

### Running the server
- Responders' own secrets can't be reported. To replace one, change `RESPONDERS` and restart.
- The store refuses large changes once 75% of the memory is in use.
- A start removes unfinished uploads from DATA/files. Anything else there that the store has no
  record of is kept, and the log names some. A crash can leave a whole upload that way.
- A backup of the store alone has none of the files' bytes, so back up and restore DATA as a whole.
