// Terms and lemmas for the proof that a plane's rings close up, and have each dart once.

part of plane

spec fn times_around(faces: [Face], dart: Int) -> Int {
  faces.sum(face => times_in(face.rings, dart))
}

// Each dart is once in the fan of the point that it leaves, and in no other.
spec fn are_fans(fans: [List<Int>], starts: [Int]) -> Bool {
  every dart, start in starts { 0 <= start < fans.size and fans[start].has(dart) }
    and every start, fan in fans {
      fan.all_distinct(dart => dart)
        and every dart in fan { 0 <= dart < starts.size and starts[dart] == start }
    }
}

// For a fan's first few darts, what arrives along one goes on by the dart before it.
spec fn turns_within(fan: [Int], count: Int, next: [Int]) -> Bool {
  every at in 0..min(count, fan.size) {
    0 <= twin(fan[at]) < next.size
      and next[twin(fan[at])] == fan[if at == 0 { fan.size - 1 } else { at - 1 }]
  }
}

// No two darts lead to the same one.
proof fn turns_differ(one: Int, other: Int, fans: [List<Int>], starts: [Int], next: [Int]) {
  require 0 <= other < one < starts.size,
    next.size == starts.size,
    starts.size % 2 == 0,
    starts.size < 1 << 60
  require are_fans(fans, starts), every fan in fans { turns_within(fan, fan.size, next) }

  claim next[one] != next[other]

  (first, second) = (fans[starts[twin(one)]], fans[starts[twin(other)]])
  if first.find(twin(one)) is some(i) and second.find(twin(other)) is some(j) {
    prove next[one] == first[if i == 0 { first.size - 1 } else { i - 1 }]
  }
}
