# Reviews

## 2027-01-09, at 187ee49
Three bugs: a report that doesn't take effect, and two jobs that take minutes. No data was lost, and
every answer about a saved leak followed NOTES.md's rules. Times are from the built server on four
cores.

### Bugs
**1. Once there's a reproduction, a thief who fills the memory can't be reported.**
- Input: start with `STET_MEMORY=134217728` (128 MiB).
  1. Token `old` uploads x. Token `b` uploads a file and downloads it 300,000 times. The log doesn't
     yet warn that half of the memory is used.
  2. Report `old`. Token `clean` uploads the same x, and its reproduction is recorded under that leak.
  3. Token `laptop` uploads lib, and then downloads b's file until it gets 507 (966,000 times).
  4. Report `laptop`, starting in 2020.
- Right answer: `laptop` is revoked, and `b` gets 423 for lib. README.md says that past half of the
  memory "a report still takes effect", and that's what happens if the reproduction is left out.
- What it did: the report got 500 `unsure`, and nothing was saved. `laptop` still signed in, and `b`
  downloaded lib with 200. A second try, a restart and revoking the token by hand all left lib free.
  The report only took effect once the other leak's reproduction had been withdrawn. A report that
  does take effect gets the same 500, so the reply doesn't tell the two apart.
- It's the same with 1 GiB and two million honest downloads. There the thief filled the memory in
  38 s, with 226,000 promotions to names of 1,024 bytes.

**2. Decisions take minutes when one machine has many rebuilds,** as a runner that's wiped after
every job does.
- Input: `laptop` uploads lib.a. Machine `ci` runs 1,000 jobs, and every second one downloads lib.a.
  Each job uploads one file, which `tester` downloads 20 times, and then `ci` is wiped. Report
  `laptop`, and record the 1,000 rebuilds in order.
- Right answer: seconds in all. The history has 22,000 events, and reporting the leak took 0.02 s.
  README.md gives 0.9 s for a clearance on two million downloads.
- What it did: the rebuilds took 446 s. The first took 0.01 s and the last 0.9 s. The answers were
  right.
- With the same jobs and rebuilds, and then a million downloads of `ci`'s free files, one clearance
  took 61 s. Withdrawing it took 57 s, while reporting another token on that history took 0.8 s.

**3. Reading a large exposure takes minutes.**
- Input: a store has 100,000 files and 1.7 million honest downloads. A token downloads each file once,
  and is reported. Read all the pages of `GET /leaks/:id/exposure`.
- Right answer: a few seconds. The report added up the same exposure in 1.6 s, and all the pages of a
  quarantine of 100,000 files took 0.6 s with `limit=1000`.
- What it did: each page took 0.4 to 0.5 s, whatever its size. That came to 49 s with `limit=1000`.
  With the default limit it was stopped, unfinished, after seven minutes.

### For the owner to decide
Each of these was seen, and follows a rule or a limit in README.md or NOTES.md. The worst come first.
1. **A thief can choose the name under which a theft is reported.** `laptop` promotes prod-keys.txt to
   notes.txt, and downloads that. Its exposure lists only notes.txt, with no hash or source, and its
   chain doesn't name prod-keys.txt either. Responders who go by the report won't replace those keys.
   They'd have to search `GET /events`, or compare hashes in `GET /files`. Downloading both counts the
   same 10 bytes as 20. Should a download of a promoted file also show its source as exposed?
2. **Stolen tokens that weren't reported still pass as clean.** A second token of `laptop` uploaded
   the planted bytes again, and they were free. So was an upload by a suspect machine's old token,
   once its rebuild was recorded. Should reporting or rebuilding point out the tokens that are left?
3. **A promotion can vouch for a thief's rollback.** A thief promotes an old, vulnerable app to be the
   newest, and it's held. If `release` promotes the same old version, recording `release`'s
   reproductions pairs the two, though nothing was built. Should a promotion count as a copy?
4. **A repeated idempotency key says `"quarantined": false` of a file that has since been held,** though
   README.md tells the release machine to check that field. The download itself is refused.
5. **After promoting a planted file, the release machine can't roll back:** the reply is 201, and the
   new file is held. This is NOTES.md's open question.
6. **A thief can fill the memory for good.** Honest downloads then got 507, and after a flood of
   downloads the leak's totals and exposure got 503, even after a restart.
7. **A download that began before a leak's starting time counts for nothing,** though nearly all of its
   200 MiB was read afterward. Nor does a listing count, though it shows the hash of a 4-byte PIN.
8. **The disk and the clock are trusted.** Bytes that were changed on disk were sent with 200, for the
   source and its promotion. A file whose bytes had been deleted was promoted with 201. A file that
   was planted while the clock was an hour behind was missed (seen in a scene test).

### What was tried, and held
- 10,000 random uploads, ranges, promotions, decisions and kills, each checked against a new model of
  NOTES.md: files, quarantines, machines, exposures and reproductions, read in small pages.
- 40 kills among eight busy callers who retried with idempotency keys. All 7,999 acknowledged files
  were whole and stored once, and every download that was received had a record.
- 200 downloads of 512 MiB at once, 200 chunked uploads at once, and 32 uploads with one key at once.
  A download of a promoted file was cut off when its source's leak was reported.
- Every route but /healthz as a stranger, a revoked token and a machine. Odd and longest names,
  ranges, conditions, cursors and times, keys reused for other requests, and uploads that were cut short.
- A stored file that was cut short or deleted, DATA through a link, a second server on the same data,
  100,000 reproductions and then a restart, and README.md's two examples as they're written.
- Not tried: a disk that's really full, and a file of 4 GiB. The project has tests of both.

## 2027-01-09, a second review, at f5ac27d
Two more bugs, and each leaves a suspect file free to download. The code hasn't changed since the
review above, so its three bugs are still open, and weren't tried again. Everything here was seen on
the built server, on four cores.

### Bugs
**1. Once many leaks have reproductions, reports and decisions fail, with under a third of the memory
in use.** Unlike the first bug above, this takes no flood, and withdrawing a reproduction is no way out.
- Input: start with `STET_MEMORY=512M`.
  1. Machine `b` uploads 100,000 files of one byte.
  2. Machine `ci` has 100 tokens, as with one for each job, and each uploads one file. Report all 100.
  3. Machine `clean` uploads the same 100 files. Record its reproductions under each leak in turn, as
     README.md says to. Each request has one pair to find.
  4. `b` makes two million ordinary downloads. Restart the server.
  5. `laptop` uploads lib. Report it, starting in 2020.
- Right answer: each request of step 3 gets its pair. After step 5, `laptop` is revoked and `b` gets
  423 for lib. README.md only asks that the history stay under half of the memory. Here the log gave
  60 MB at step 3, and 155 MB of the 512 at the last restart, and never warned that half was used.
- What it did: the 84th request of step 3 got 500 `unsure`, "this needs more than a request's memory
  limit", so that step was stopped there. The report got the same 500, and saved nothing: `laptop`
  still signed in, and `b` downloaded lib with 200. Clearing a file and withdrawing a reproduction got
  it too. Revoking the token by hand worked, but left lib free.
- Reports first failed after one million downloads, when a restart still helped. After two million it
  didn't.
- With 8 GiB nothing failed, but the cost grew with each leak. On 100,000 files and 900,000 downloads,
  step 3 took 242 s: 0.9 s for the first pair and 4.8 s for the last. The server's peak went from
  about 140 MB to 520 MB, for 100 pairs in all.

**2. An upload that has to wait its turn is dated too late, so a rebuild can free a file that was sent
before the wipe.** It takes a machine that's holding very many requests open, and a wipe within
seconds, so it's most likely on a runner that's wiped after every job.
- Input: start with `STET_MEMORY=512M`.
  1. `laptop` uploads lib, and `ci` downloads it.
  2. `ci` opens 1,700 uploads, and sends one byte of each. Downloads of 20 MiB that it doesn't read
     do just as well.
  3. `ci` sends the whole of one more upload, app. From then on it sends and reads nothing on any
     connection, as if it had been switched off. Take its wipe to be two seconds later.
  4. Wait 35 s, report `laptop`, and record `ci`'s rebuild at the time of that wipe.
- Right answer: app is held, and `b` gets 423, as happens if step 2 is left out. README.md says that
  `started` is "when its request came in", and NOTES.md that a rebuild only separates a download from
  an upload if it's before the upload began. All of app had arrived before the wipe.
- What it did: app was sent at 15:56:38.086, and the wipe was at 15:56:40.086, but its `started` was
  15:56:42.850. It was listed with `"quarantined": false`, and `b` downloaded it with 200. The history
  gives a responder no sign of this.
- An upload that was pipelined behind a stalled download was dated late and freed in the same way,
  though there the client had to go on reading after the rebuild.

### For the owner to decide
Each of these was seen, and breaks no written rule. The worst come first.
1. **A promoted file's chain may not name its source.** `laptop` plants a harmless readme and a
   backdoored app-9. `release` downloads readme, and then promotes app-9 to app. The chain for app
   names only app and readme, though app is the backdoor, byte for byte. A responder who goes by the
   chain could clear it. Should a promotion's chain go through its source when that's held?
2. **A thief can use up a machine's quota for good, in a moment.** With `release`'s token, 256
   promotions of a 4 GiB file took under 0.1 s. After the report and a rebuild, `release`'s new token
   still got 409 for an upload of one byte. No route gives the quota back, so the machine needs a new
   name. 256 honest releases of that size would do the same. Should held files count toward it?
3. **Withdrawing a clearance with a mistyped id gets 204,** even for an id that isn't a file, and the
   file that was meant stays free. A mistyped rebuild or reproduction gets 404.
4. **`GET /files?name=`, with an empty name, lists every file.** So a script that takes the newest
   version as README.md does, with its variable unset, is given the newest file of any name.
5. **An upload's `Content-Range`, `Content-Encoding` and `Content-Digest` are ignored.** The last four
   bytes of a resumed upload were stored, with 201, as the whole of a new version. So was a body with
   the wrong digest, and a gzipped body was stored as it came.
6. **A journal that's cut short after a crash can lose a report.** With its last 300 bytes gone, the
   server started, the reported token signed in, and its planted file downloaded. The log only said
   that it had removed an incomplete line. After a clean stop, the same damage is refused.
7. **A start can briefly take more than `STET_MEMORY`.** With 300 MiB, and 803,805 uploads that had
   filled it, a restart peaked at 330 MiB resident. It came up here, and wasn't tried in a container.

### What was tried, and held
- Data from three older builds (c574645, df9fcdb and bbffdf3), each after a kill and after a clean
  stop. Every list, file and idempotency key was kept, and tracing the leaks again changed nothing.
- A file of exactly 4 GiB, sent whole and in chunks of 512 bytes, and ranges at 2 GiB and at its end.
  One byte more got 413 and left nothing. 1 GiB in packets of 1,400 bytes, over 88 s, was whole too.
- 12,000 uploads whose clients hung up or reset around the moment of saving. All 11,949 that were
  stored were whole, and none left a stray file.
- SIGTERM among 16 busy uploaders, and writes that failed for a while under a limit on file size. No
  acknowledged file was lost. A journal that was emptied, deleted or changed by one bit was refused.
- 2,000 decisions by 32 responders at once on four leaks, with and without reproductions, were all
  carried out. Of 960 downloads that raced with a decision, none got over 1.6 MiB after its reply.
- 3,000 leaks, and a chain through 5,000 machines, whose rebuilds took 57 s in all.
- A report while its thief held 12,000 uploads open was answered at once. With only 1,024 file
  descriptors, 900 such uploads held it up for a minute, and it then took effect.
- Leap seconds, the year 0 and other odd times, malformed bodies and escapes, and names with joiners.
- Not tried: a disk that's really full, and the steps that REVIEW.md gives for checking what README.md
  calls proved, which this review was told to skip.
