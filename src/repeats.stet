// Finds a time that two grids share. Otherwise overlapping downloads would count a grid twice.

// The earliest time that two grids share.
pub data RepeatedTime { time: u32 }

spec fn has_twice(times: [u32], time: u32) -> Bool {
  any later in 0..times.size {
    any earlier in 0..later { times[earlier] == time and times[later] == time }
  }
}

pub spec fn has_no_repeats(times: [u32]) -> Bool {
  every time: u32 { not has_twice(times, time) }
}

pub fn check_no_repeats(times: [u32]) {
  claim if fails RepeatedTime(repeated) { has_twice(times, repeated.time) }
  claim every time: u32 {
    if has_twice(times, time) { fails RepeatedTime(repeated) and repeated.time <= time }
  }

  sorted = times.sorted()
  for at in 1..sorted.size {
    if sorted[at - 1] == sorted[at] { fail RepeatedTime { time: sorted[at] } }
  }
}

// The order of a file's grids doesn't change whether it's refused, or the time that's named.
pub proof fn refusal_ignores_order(a: List<u32>, b: List<u32>) {
  require is_permutation(a, b)
  claim if check_no_repeats(a) fails RepeatedTime(x) {
    check_no_repeats(b) fails RepeatedTime(y) and x == y
  }
}
