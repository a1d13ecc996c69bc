// Which of a leak's reproductions have been counted. A set of their files would take twenty times
// the memory, which a full server may not have.
import ./suspicion { Findings }

// `flags` has one for each of the leak's pairs, in their order.
pub type Tally { flags: List<Bool> }

pub fn Tally.new(findings: Findings) -> Tally {
  claim every file: Int { not result.has(findings, file) }

  Tally { flags: List.filled(findings.reproductions.size, false) }
}

pub fn Tally.has(self, findings: Findings, file: Int) -> Bool {
  findings.reproductions.position(file) is some(i) and @flags.get(i) == true
}

pub fn Tally.add(edit self, findings: Findings, file: Int) {
  claim every other: Int {
    @has(findings, other) == (other == file or (old self).has(findings, other))
  }

  i = findings.reproductions.position(file) else panic("only a recorded pair is counted")
  @flags[i] = true
}

// Returns the files that have been counted. If those are `before`, it shares that set.
pub fn Tally.to_set(self, findings: Findings, before: Frozen<Set<Int>>) -> Frozen<Set<Int>> {
  claim every file in result { @has(findings, file) }

  count = @flags.count(is_counted => is_counted)
  if before.size == count and before.all(file => @has(findings, file)) { return before }

  var files = Set<Int>()
  files.reserve(count)
  for file, _ in findings.reproductions {
    if @has(findings, file) { files.add(file) }
  }

  Frozen.of(files)
}
