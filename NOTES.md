# Notes

## Open questions
None.

## Rules that must always hold
1. No byte leaves the store, and no file enters it, without a record that survives a crash.
2. Every file that a leak has reached is quarantined, and no machine can download it.
3. Suspicion travels only forward in time.
4. Every quarantined file has a recorded chain that leads to the leak.
5. Clearing one chain never frees a file that's reached by another.
6. Every byte that a leaked token read is reported under its original, which is the file that was
   really sent, and counted once, however the downloads overlap.
7. A token that's been reported can do nothing more, and only responders can change a quarantine.
8. The history is only added to, and its times never go back. Each event names its caller, and a
   token's machine. A download's range lies inside its file.
9. A leak is never removed, and its findings change only as a decision in the history says.
10. The machines to rebuild are just those whose next upload would be quarantined.
11. Once a decision that quarantines a file has been answered, no machine gets more of that file
    while it's held, apart from what was already on its way.
12. A responder can check every link of a chain from the times that the store shows.
13. A machine that's listed for a rebuild is shown with exactly its working tokens, and never a
    secret or its hash.
14. A reproduction frees a file only while no leak holds its copy, and no file vouches for itself,
    directly or by way of others.
15. Reproducing one file never frees another that a different chain still reaches, or any file that
    another leak still holds.
16. A promoted file has exactly its source's bytes, also after a crash.
17. A promotion never changes or damages its source, whether it succeeds, fails or is repeated.
18. A promotion is no way out of the quarantine. A leak that holds a file also holds what was promoted
    from it, unless that has itself been cleared or reproduced. No rebuild separates the two.
19. Promoting a suspect file makes the machine suspect, though it got no bytes.
20. A report revokes its token and quarantines what it reached, even when a thief has filled the
    memory and leaks have reproductions, apart from the limit on a decision's size in README.md.
21. A rebuild never separates a download from an upload that reached the server over a second before
    the wipe, apart from the limit that README.md gives.

## Other rules
- A rebuild means that a machine was wiped. A file that's built again is just a new upload, and
  frees nothing until a responder records it as a reproduction.
- A clearance, a rebuild or a reproduction counts only under its own leak. If two leaks reached a
  machine, its rebuild has to be recorded under both.
- A quarantine refuses machines. Responders can still download the file, to inspect it.
- Listings aren't recorded, and are no part of an exposure.
- A machine's requests have no limit, and records never expire.
- The server's clock is trusted.
- A download doesn't check the stored bytes.
- A token belongs to one machine, and suspicion follows the machine, so a new token doesn't help it.
- A leak alone doesn't make the token's own machine suspect. The token's downloads of suspect files
  do, since the store can't tell the thief from the machine.
- A rebuild revokes no token, since a rebuild can be taken back and a revocation can't.
- A rebuild frees nothing that the leaked token uploaded.
- A rebuild separates a download from an upload only if it's after the one and before the other
  began. If it's in the same millisecond as either, the file stays in quarantine.
- A request has reached the server when the last of its headers has. An upload or a promotion that
  then waits its turn keeps that time as its `started`.
- If the server was stalled just before it read one, `started` is up to 0.9 s earlier than the read.
  After a stall of nearly 2 s or more, it gets 503 and can be sent again.
- An upload is placed in the history when it finishes, so a download during it counts.
- Clearing a file says that its contents are safe. Under that leak, it frees the file whichever
  chains reach it, and what was suspect only through it. The machine that uploaded it stays suspect.
- A file's copy is a later upload with the same name and SHA-256. Recording reproductions pairs each
  file that the leak holds with the token's newest copy that no leak holds, by the quarantine as it
  was when the request got its turn. The pairs are saved all together or not at all.
- The reproductions that count are found by starting with none, counting each one whose copy no leak
  then holds, and repeating. One that counts acts as a clearance, but is kept apart from those.
- A decision under any leak can make a reproduction stop counting, or count again. That's done by the
  time it's answered, and adds no event of its own.
- A file has one reproduction under a leak. One that replaces another adds only its own
  `reproduction_recorded`. Several files can share a copy.
- Reproductions take a token's id, which may be revoked. Its secret gets 404.
- Any download of a suspect file makes a machine suspect, even one byte or a 304.
- A promotion is recorded as a download of none of its source's bytes, and then an upload. So a
  quarantined file can't be promoted, and gets 423. A repeated idempotency key still gets the first
  reply, and records nothing.
- A promoted file is a file of its own. Clearing it doesn't clear its source, and it can be a copy,
  as any upload can.
- A download that's cut short counts as exposing all that it asked for. A request for several ranges
  gets the whole file, and counts as that.
- An upload that's under way when its token is revoked isn't stored. It gets 401 when it ends, or
  504 if the check of its token every 30 s cuts it off first.
- A download is cut off when its token is revoked, and a machine's when its file is quarantined,
  apart from what's already on its way. The connection closes short of the promised length, and the
  record stays as it was. One that's paused for as long as the file is held goes on afterward.
- If a download can't be recorded, as on a full disk, it's refused. HEAD isn't served.
- A file's id is its event's number, so machines can tell how many events came between two uploads.
- A `+` in a name's query is a space, so libstdc++.a has to be sent as `libstdc%2B%2B.a`.
- A starting time or a rebuild can't be in the future, and a file can't be cleared before it exists.
  If the clock is set back past such a time while the request is under way, it gets 409.
- A token has one leak, with the token's id. Reporting it again with another time gets 409.
- The decisions' routes ignore idempotency keys. Repeating one does nothing more, except that asking
  for reproductions again may find more, and lists only those.
- A leak's decisions take turns. While any leak has a reproduction, all leaks' decisions do. One that
  gets 503 can be sent again.
- Clearing a file succeeds even if that leak doesn't hold it, and another leak still may.
- If the clock is set back, events get the last event's time until it catches up.
- Responders can't upload, and their own secrets can't be reported. To replace one, change
  `RESPONDERS` and restart.
- Nothing is ever deleted. A machine may store 1 TiB in a million files, and then gets 409. An
  upload gets 507 as soon as it leaves under 64 MiB of the disk free, even partway through. A
  promotion only needs room for its records, as a download does.
- Machines' uploads, promotions and downloads get 507 once 73% of the memory is in use. The store
  refuses large changes from 75%, so that leaves room for responders' decisions.
- A start removes unfinished uploads from DATA/files. Anything else there that the store has no
  record of is kept, and the log names some. A crash can leave a whole upload that way.
- A backup of the store alone has none of the files' bytes, so back up and restore DATA as a whole.
