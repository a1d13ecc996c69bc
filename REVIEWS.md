# Reviews

## 2027-01-09, at 187ee49
Three bugs: a report that doesn't take effect, and two jobs that take minutes. No data was lost, and
every answer about a saved leak followed NOTES.md's rules. Times are from the built server on four
cores.

### Bugs
**1. Once there's a reproduction, a thief who fills the memory can't be reported.**
- Input: start with `STET_MEMORY=134217728` (128 MiB).
  1. Token `old` uploads x. Token `b` uploads a file and downloads it 300,000 times. The log doesn't
     yet warn that half of the memory is used.
  2. Report `old`. Token `clean` uploads the same x, and its reproduction is recorded under that leak.
  3. Token `laptop` uploads lib, and then downloads b's file until it gets 507 (966,000 times).
  4. Report `laptop`, starting in 2020.
- Right answer: `laptop` is revoked, and `b` gets 423 for lib. README.md says that past half of the
  memory "a report still takes effect", and that's what happens if the reproduction is left out.
- What it did: the report got 500 `unsure`, and nothing was saved. `laptop` still signed in, and `b`
  downloaded lib with 200. A second try, a restart and revoking the token by hand all left lib free.
  The report only took effect once the other leak's reproduction had been withdrawn. A report that
  does take effect gets the same 500, so the reply doesn't tell the two apart.
- It's the same with 1 GiB and two million honest downloads. There the thief filled the memory in
  38 s, with 226,000 promotions to names of 1,024 bytes.

**2. Decisions take minutes when one machine has many rebuilds,** as a runner that's wiped after
every job does.
- Input: `laptop` uploads lib.a. Machine `ci` runs 1,000 jobs, and every second one downloads lib.a.
  Each job uploads one file, which `tester` downloads 20 times, and then `ci` is wiped. Report
  `laptop`, and record the 1,000 rebuilds in order.
- Right answer: seconds in all. The history has 22,000 events, and reporting the leak took 0.02 s.
  README.md gives 0.9 s for a clearance on two million downloads.
- What it did: the rebuilds took 446 s. The first took 0.01 s and the last 0.9 s. The answers were
  right.
- With the same jobs and rebuilds, and then a million downloads of `ci`'s free files, one clearance
  took 61 s. Withdrawing it took 57 s, while reporting another token on that history took 0.8 s.

**3. Reading a large exposure takes minutes.**
- Input: a store has 100,000 files and 1.7 million honest downloads. A token downloads each file once,
  and is reported. Read all the pages of `GET /leaks/:id/exposure`.
- Right answer: a few seconds. The report added up the same exposure in 1.6 s, and all the pages of a
  quarantine of 100,000 files took 0.6 s with `limit=1000`.
- What it did: each page took 0.4 to 0.5 s, whatever its size. That came to 49 s with `limit=1000`.
  With the default limit it was stopped, unfinished, after seven minutes.

### For the owner to decide
Each of these was seen, and follows a rule or a limit in README.md or NOTES.md. The worst come first.
1. **A thief can choose the name under which a theft is reported.** `laptop` promotes prod-keys.txt to
   notes.txt, and downloads that. Its exposure lists only notes.txt, with no hash or source, and its
   chain doesn't name prod-keys.txt either. Responders who go by the report won't replace those keys.
   They'd have to search `GET /events`, or compare hashes in `GET /files`. Downloading both counts the
   same 10 bytes as 20. Should a download of a promoted file also show its source as exposed?
2. **Stolen tokens that weren't reported still pass as clean.** A second token of `laptop` uploaded
   the planted bytes again, and they were free. So was an upload by a suspect machine's old token,
   once its rebuild was recorded. Should reporting or rebuilding point out the tokens that are left?
3. **A promotion can vouch for a thief's rollback.** A thief promotes an old, vulnerable app to be the
   newest, and it's held. If `release` promotes the same old version, recording `release`'s
   reproductions pairs the two, though nothing was built. Should a promotion count as a copy?
4. **A repeated idempotency key says `"quarantined": false` of a file that has since been held,** though
   README.md tells the release machine to check that field. The download itself is refused.
5. **After promoting a planted file, the release machine can't roll back:** the reply is 201, and the
   new file is held. This is NOTES.md's open question.
6. **A thief can fill the memory for good.** Honest downloads then got 507, and after a flood of
   downloads the leak's totals and exposure got 503, even after a restart.
7. **A download that began before a leak's starting time counts for nothing,** though nearly all of its
   200 MiB was read afterward. Nor does a listing count, though it shows the hash of a 4-byte PIN.
8. **The disk and the clock are trusted.** Bytes that were changed on disk were sent with 200, for the
   source and its promotion. A file whose bytes had been deleted was promoted with 201. A file that
   was planted while the clock was an hour behind was missed (seen in a scene test).

### What was tried, and held
- 10,000 random uploads, ranges, promotions, decisions and kills, each checked against a new model of
  NOTES.md: files, quarantines, machines, exposures and reproductions, read in small pages.
- 40 kills among eight busy callers who retried with idempotency keys. All 7,999 acknowledged files
  were whole and stored once, and every download that was received had a record.
- 200 downloads of 512 MiB at once, 200 chunked uploads at once, and 32 uploads with one key at once.
  A download of a promoted file was cut off when its source's leak was reported.
- Every route but /healthz as a stranger, a revoked token and a machine. Odd and longest names,
  ranges, conditions, cursors and times, keys reused for other requests, and uploads that were cut short.
- A stored file that was cut short or deleted, DATA through a link, a second server on the same data,
  100,000 reproductions and then a restart, and README.md's two examples as they're written.
- Not tried: a disk that's really full, and a file of 4 GiB. The project has tests of both.
