// Why a loop settles. Each exact pass uses up one of a fixed number, and each later pass takes up
// some of the room that its ranges have left to grow in.
part of widening

spec fn room_around(range: Range) -> Int {
  max(range.low.value() - lowest_integer.value(), 0)
    + max(highest_integer.value() - range.high.value(), 0)
}

spec fn room_in(ranges: [Range]) -> Int {
  claim result >= 0

  ranges.sum(range => room_around(range))
}

proof fn growing_takes_room(before: [Range], after: [Range]) {
  require before.size == after.size
  require every i, range in after { range.has_go_bounds() and range.includes(before[i]) }
  claim room_in(after) <= room_in(before)
  claim if any i, range in after { not before[i].includes(range) } {
    room_in(after) < room_in(before)
  }

  if after.size > 0 {
    growing_takes_room(before[..before.size - 1], after[..after.size - 1])
  }
}
