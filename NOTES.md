# Notes

## Open questions
- **What is a "clean rebuild"?** It's taken to be a build machine that was wiped and set up again,
  since that's what can shrink a quarantine. A file that's built again is just a new upload.
- **Does a clearance or a rebuild count for every leak?** It counts only for the leak that it's
  recorded under, so that work on one leak can't free what another has reached. If two leaks reached
  a machine, its rebuild has to be recorded under both.
- **What does a quarantine do?** Machines can't download the file. Responders can, to inspect it.

## Rules that must always hold
1. No byte leaves the store, and no file enters it, without a record that survives a crash.
2. Every file that a leak has reached is quarantined, and no machine can download it.
3. Suspicion travels only forward in time.
4. Every quarantined file has a recorded chain that leads to the leak.
5. Clearing one chain never frees a file that's reached by another.
6. Overlapping downloads count each exposed byte once.
7. A token that's been reported can do nothing more, and only responders can change a quarantine.
