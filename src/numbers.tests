import random

expect Numbers().first_from(0) is none

test "it finds what a plain list does" {
  var rng = random.new(each(0..20)), numbers = Numbers(), plain = List<Int>()
  for number in 0..rng.below(1000) {
    if rng.below(3) == 0 { continue }
    numbers.add(number)
    plain.push(number)
  }

  for start in -1..=1000 {
    expect numbers.first_from(start) == plain.first_where(number => number >= start)
  }
}
