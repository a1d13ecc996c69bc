// A set of event numbers that a request can hold even when the server's memory is full.
//
// A request then gets under a fiftieth of the memory, but what's Frozen doesn't count toward that,
// and comes from the quarter that the store leaves free. A number takes a fifteenth of the room
// that its event does, so there's always enough.

const block_size = 64

// A u32 is enough, since that many events would take over 300 GB.
pub type Numbers { blocks: List<Frozen<List<u32>>> = [], tail: List<u32> = [] }
  claim @tail.is_sorted()
  claim every block in @blocks { block.value.size > 0 and block.value.is_sorted() }
  claim every i, block in @blocks {
    (every j in i + 1..@blocks.size { last_of(block.value) <= @blocks[j].value[0] })
      and every number in @tail { last_of(block.value) <= number }
  }

fn last_of(block: [u32]) -> Int { block[block.size - 1] }

pub fn Numbers.new() -> Numbers {
  claim every number: Int { not result.has(number) }

  Numbers {}
}

pub spec fn Numbers.has(self, number: Int) -> Bool {
  (any item in @tail { item == number }) or any block in @blocks {
    any item in block.value { item == number }
  }
}

// Numbers have to be added in order.
pub fn Numbers.add(edit self, number: Int) {
  claim every other: Int { @has(other) == (other == number or (old self).has(other)) }

  if @first_from(number) is not none { panic("numbers are added in order") }
  if @tail.size == block_size { @blocks.push(Frozen.of(replace(edit @tail, []))) }
  @tail.push(u32(number))
}

// Returns the lowest number that's at least `start`.
pub fn Numbers.first_from(self, start: Int) -> Int? {
  claim if result is some(first) { first >= start and @has(first) }
  claim every number: Int {
    if @has(number) and number >= start { result is some(first) and first <= number }
  }

  at = @blocks.partition_point(block => last_of(block.value) < start)
  if at < @blocks.size { first_in(@blocks[at].value, start) } else { first_in(@tail, start) }
}

fn first_in(block: [u32], start: Int) -> Int? {
  Int(try block.get(block.partition_point(number => number < start)))
}
