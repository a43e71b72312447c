const anywhere = Spot { x: 0, y: 0 }

fn with_bores(supply: Supply, first: Bore, others: [Bore]) -> Vents {
  var vents = Vents.new(supply, [], anywhere)
  vents.set_bore(0, first)
  for index, bore in others {
    _ = vents.add([], anywhere)
    vents.set_bore(index + 1, bore)
  }

  vents
}

fn Vents.flows(self) -> List<Int> { @open.map(vent => Int(vent.flow)) }

test "flow is shared in proportion to width" {
  expect with_bores(24, 900, [600, 300]).flows() == [12, 8, 4]
}

test "a unit that can't be split goes to the older vent" {
  expect with_bores(7, 500, [500]).flows() == [4, 3]
  expect with_bores(1, 500, [500, 500]).flows() == [1, 0, 0]
}

test "the last vent can't be closed, and carries everything however narrow it is" {
  var vents = with_bores(24, 1, [])
  expect vents.close(0) is none and vents.flows() == [24]
}

test "each new vent gets the next letter, and they repeat after Z" {
  var vents = with_bores(24, 900, []), names = ""
  for _ in 0..27 { names.push_char(vents.add([], anywhere)) }
  expect names == "BCDEFGHIJKLMNOPQRSTUVWXYZAB"
}

test "a new supply is shared at once" {
  var vents = with_bores(24, 900, [300])
  vents.set_supply(40)
  expect vents.flows() == [30, 10]
}

test "closing a vent takes no flow from the others" (
  supply: Supply,
  first: Bore,
  others: List<Bore>,
) {
  var vents = with_bores(supply, first, others.first_items(12))
  before = vents.flows()
  _ = vents.close(0) else return
  expect vents.flows().sum() == supply
  for index, flow in vents.flows() { expect flow >= before[index + 1] }
}
