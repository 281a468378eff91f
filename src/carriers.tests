type Thing = Int where 0 <= it <= 4

test "a turtle can't ride in the basket of the girl on its back" {
  (turtle, girl, basket) = (0, 1, 2)
  var carriers = Carriers.new(3)
  carriers.set(basket, Hold { carrier: girl, hand: 0 })
  carriers.set(girl, Hold { carrier: turtle })
  expect carriers.set(turtle, Hold {
    carrier: each(turtle, girl, basket),
  }) fails WouldCarryItself {}

  carriers.set(girl, none)
  carriers.set(turtle, Hold { carrier: basket })
  expect carriers.carriers_first() == [girl, basket, turtle]
}

// Among five things, a chain of five carriers has to repeat one.
fn has_ring(carrier_of: [Thing?]) -> Bool {
  var reached: List<Thing> = [0, 1, 2, 3, 4]
  for _ in 0..5 { reached = reached.filter_map(thing => carrier_of[thing]) }
  not reached.is_empty()
}

test "only a ring is refused, and carriers are listed first" (changes: List<(Thing, Thing?)>) {
  var carriers = Carriers.new(5), model: List<Thing?> = List.filled(5, none)
  for (thing, carrier) in changes {
    hold = carrier.map(number => Hold { carrier: number })
    var proposed = copy model
    proposed[thing] = carrier
    if has_ring(proposed) {
      expect carriers.set(thing, hold) fails WouldCarryItself {}
    } else {
      carriers.set(thing, hold)
      model = proposed
    }

    order = carriers.carriers_first()
    expect order.sorted() == [0, 1, 2, 3, 4]
    for place, listed in order {
      expect carriers.holds[listed] == model[listed].map(number => Hold { carrier: number })
      if model[listed] is some(below) { expect order[..place].has(below) }
    }
  }
}
