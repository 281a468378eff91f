// Who carries whom. Things are numbered from 0, and nothing here knows where they are.

// A thing is in one of its carrier's hands, or else stands on its deck.
pub data Hold { carrier: Size, hand: Size? = none }

pub data WouldCarryItself {}

// Each thing has room for one hold, so it can't have two carriers. Its depth is the number of
// carriers beneath it.
pub type Carriers { pub readonly holds: List<Hold?>, depths: List<Size> }
  claim @depths.size == @holds.size
  claim every thing in 0..@holds.size {
    if @holds[thing] is some(hold) {
      hold.carrier < @holds.size and @depths[thing] == @depths[hold.carrier] + 1
    } else {
      @depths[thing] == 0
    }
  }
  // A hand holds one thing.
  claim every thing in 0..@holds.size {
    every other in 0..@holds.size {
      if other != thing and is_in_hand(@holds[thing]) { @holds[other] != @holds[thing] }
    }
  }

pub spec fn is_in_hand(hold: Hold?) -> Bool { hold is some(held) and held.hand is not none }

pub fn Carriers.new(count: Size) -> Carriers {
  claim result.holds.size == count and result.holds.all(hold => hold is none)

  Carriers { holds: List.filled(count, none), depths: List.filled(count, 0) }
}

// Whether `thing` is `base`, or is carried by it through any number of others.
pub spec fn Carriers.rests_on(self, thing: Int, base: Int) -> Bool {
  decreases @depths.get(thing) else 0

  thing == base or (@holds.get(thing) is some(some(hold)) and @rests_on(hold.carrier, base))
}

pub fn Carriers.moves_with(self, thing: Size, base: Size) -> Bool {
  require thing < @holds.size, base < @holds.size
  claim result == @rests_on(thing, base)

  var below = thing
  while below != base {
    hold = @holds[below] else return false
    below = hold.carrier
  }

  true
}

// Gives a thing a new carrier, or none. Whatever it carries goes with it.
pub fn Carriers.set(edit self, thing: Size, hold: Hold?) {
  require thing < @holds.size
  require if hold is some(new) { new.carrier < @holds.size }
  proved require if is_in_hand(hold) { not @holds.has(hold) }

  claim fails == (hold is some(new) and (old self).rests_on(new.carrier, thing))
  claim if fails { self == old self } else { @holds == (old @holds).with_item_at(thing, hold) }

  if hold is some(new) and @moves_with(new.carrier, thing) { fail WouldCarryItself {} }

  depth = if hold is some(new) { @depths[new.carrier] + 1 } else { 0 }
  rise = depth - @depths[thing]
  var depths = List<Size>()
  for other, before in @depths {
    invariant every done in 0..other {
      depths[done] == @depths[done] + (if @rests_on(done, thing) { rise } else { 0 })
    }

    depths.push(if @moves_with(other, thing) { before + rise } else { before })
  }

  @holds[thing] = hold
  @depths = depths
}

pub spec fn Carriers.carries(self, carrier: Int, thing: Int) -> Bool {
  @holds.get(thing) is some(some(hold)) and hold.carrier == carrier
}

// Whether this lists every thing, each one after its carrier.
pub spec fn Carriers.is_carriers_first(self, things: [Size]) -> Bool {
  things.size == @holds.size
    and (every thing in 0..@holds.size { things.has(thing) })
    and every i in 0..things.size {
      every j in i..things.size { not @carries(things[j], things[i]) }
    }
}

pub fn Carriers.carriers_first(self) -> List<Size> {
  claim @is_carriers_first(result)

  var things: List<Size> = List.filled_by(@holds.size, thing => thing)
  things.sort_by_int(thing => @depths[thing])
  things
}

// Where you arrive by going from a thing to its carrier this many times.
pub spec fn Carriers.beneath(self, thing: Int, steps: Int) -> Int? {
  if steps <= 0 { return thing }
  some(some(hold)) = @holds.get(thing) else return none
  @beneath(hold.carrier, steps - 1)
}

pub proof fn nothing_carries_itself(carriers: Carriers, thing: Size, steps: Int) {
  require thing < carriers.holds.size, steps >= 1

  claim carriers.beneath(thing, steps) != some(thing)

  each_step_is_one_lower(carriers, thing, steps)
}

proof fn each_step_is_one_lower(carriers: Carriers, thing: Size, steps: Int) {
  require thing < carriers.holds.size, steps >= 0

  claim if carriers.beneath(thing, steps) is some(base) {
    0 <= base < carriers.holds.size and carriers.depths[base] == carriers.depths[thing] - steps
  }

  if steps > 0 and carriers.holds[thing] is some(hold) {
    each_step_is_one_lower(carriers, hold.carrier, steps - 1)
  }
}
