// Makes loops settle. A loop is followed pass by pass at first, which is exact for a short one.
// After that, a bound that's still moving jumps outward to the next of a finite set of stops.
part widening_lemmas

import big { Integer }
import ./graph { Cell }
import ./range { Range, highest_integer, is_go_integer, lowest_integer }
import ./state { State }

pub type Widening { exact_passes: Size, stops: List<Integer> }
  claim every stop in @stops { is_go_integer(stop) }
  claim @stops.first() == lowest_integer and @stops.last() == highest_integer

// Bounds stop at and beside each landmark, and at each power of two, which includes the ends of
// every integer type.
pub fn Widening.new(exact_passes: Size, landmarks: [Integer]) -> Widening {
  var stops = landmarks.flat_map(mark => [mark.sub_int(1), mark, mark.add_int(1)])
  for bits in 0..=64 {
    power = Integer.from_int(1).shl(bits)
    stops.push(power.sub_int(1))
    stops.push(power.neg())
  }

  stops.retain(stop => lowest_integer.compare(stop) < 0 and stop.compare(highest_integer) < 0)
  stops.sort_with((a, b) => a.compare(b) < 0)
  stops.dedup()
  Widening { exact_passes, stops: [lowest_integer] + stops + [highest_integer] }
}

// Whether each bound is either where it was or at a stop.
pub spec fn Widening.has_jumped(self, range: Range, earlier: Range) -> Bool {
  (range.low.value() >= earlier.low.value() or @is_stop(range.low))
    and (range.high.value() <= earlier.high.value() or @is_stop(range.high))
}

spec fn Widening.is_stop(self, bound: Integer) -> Bool {
  any stop in @stops { stop.value() == bound.value() }
}

// Moves each bound of a slot that has gone past `earlier` on to the next stop.
fn Widening.widen(self, edit state: State, slot: Size, earlier: Range) {
  claim state.has_grown_from(old state)
  claim slot < state.ranges.size and @has_jumped(state.ranges[slot], earlier)
  claim every other, range in state.ranges { other == slot or range == (old state).ranges[other] }

  if state.ranges[slot].low.compare(earlier.low) < 0 {
    above = @stops.partition_point(stop => stop.compare(state.ranges[slot].low) <= 0)

    // There's always such a stop, so this index is in range.
    prove above > 0
    state.stretch(slot, @stops[above - 1])
  }

  if state.ranges[slot].high.compare(earlier.high) > 0 {
    below = @stops.partition_point(stop => stop.compare(state.ranges[slot].high) < 0)

    // So is this one.
    prove below < @stops.size
    state.stretch(slot, @stops[below])
  }
}

// What has happened so far at the start of one loop.
pub type Loop {
  pub readonly latest: State,     // The state with which the latest pass began.
  pub readonly passes: Size = 0,  // Those that came back here, over all the times it was entered.
  arrivals: State? = none,        // What has come here since widening began, before it was widened.
}

pub fn Loop.new(first: State) -> Loop {
  claim result.latest == first and result.passes == 0

  Loop { latest: first }
}

pub spec fn Loop.exact_passes_left(self, widening: Widening) -> Int {
  max(widening.exact_passes + 1 - @passes, 0)
}

// Until it's widened, a loop's ranges may shrink as well as grow, so their room doesn't count.
pub spec fn Loop.room_left(self, widening: Widening) -> Int {
  claim result >= 0

  if @exact_passes_left(widening) == 0 { room_in(@latest.ranges) } else { 0 }
}

// Prepares `state` for another pass. Returns false if the latest pass has covered it already.
// `ends_pass` is false where an outer loop enters this one again, since that runs no body.
pub fn Loop.repeat(
  edit self,
  edit state: State,
  ends_pass: Bool,
  changed: [Size],
  widening: Widening,
) -> Bool {
  claim if result { @latest == state } else { @latest == (old self).latest }
  claim every memory: List<Cell> {
    if (old state).allows(memory) { @latest.allows(memory) }
  }

  // Only a pass is counted, and nothing is widened while the count is within the exact passes.
  claim @passes == (old @passes) + if result and ends_pass { 1 } else { 0 }
  claim if @passes <= widening.exact_passes { state == old state }

  // Every pass uses up something that can't go below 0, so there can't be endless passes.
  claim @exact_passes_left(widening) <= (old self).exact_passes_left(widening)
  claim @exact_passes_left(widening) < (old self).exact_passes_left(widening)
    or @room_left(widening) < (old self).room_left(widening)
    or (@room_left(widening) == (old self).room_left(widening) and not (result and ends_pass))

  // Creeping up to 2^64 would end too, but not in anyone's lifetime.
  claim if result and @passes > widening.exact_passes {
    @latest.has_grown_from((old self).latest) and every slot in changed {
      slot < @latest.ranges.size
        and widening.has_jumped(@latest.ranges[slot], (old self).latest.ranges[slot])
    }
  }

  passes = if ends_pass { @passes + 1 } else { @passes }
  is_widening = passes > widening.exact_passes
  if is_widening {
    if edit @arrivals is some(arrivals) { arrivals.include(state) } else { @arrivals = state }
  }

  if @latest.includes(state) { return false }
  if is_widening {
    // A slot that only an outer loop changes is left for that loop to widen.
    state.include(@latest)
    for done, slot in changed {
      invariant state.has_grown_from(@latest) and state.has_grown_from(old state)
      invariant every widened in changed[..done] {
        widened < state.ranges.size
          and widening.has_jumped(state.ranges[widened], @latest.ranges[widened])
      }

      widening.widen(edit state, slot, @latest.ranges[slot])
    }

    proof growing_takes_room(@latest.ranges, state.ranges)
  }

  @latest = state
  @passes = passes
  true
}

// Returns the bounds that really came to the loop while it was widened. They're often well short of
// the stops that it jumped to, so they make good landmarks for a second try.
pub fn Loop.landmarks(self, changed: [Size]) -> List<Integer> {
  arrivals = @arrivals else return []
  changed.flat_map(slot => [arrivals.ranges[slot].low, arrivals.ranges[slot].high])
}
