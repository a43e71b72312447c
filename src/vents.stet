// The open vents, and how they share the hot water that enters from below.
import ./grid { Spot }

// Whole units of flow.
pub type Supply = Int where 1 <= it <= 99

pub const full_bore = 1000

// How wide a vent is. One that has no width left isn't open.
pub type Bore = Int where 1 <= it <= full_bore

// `pipe` runs through the rock from the source, and `mouth` is the water just past its end.
pub data Vent { id: Size, pipe: List<Spot>, mouth: Spot, bore: Bore = full_bore, flow: Size = 0 }

// The letter that the player knows it by.
pub fn Vent.name(self) -> Char { Char(u8(Int('A') + @id % 26)) }

// The last of the rock that the water passes through.
pub fn Vent.lip(self) -> Spot { @pipe.last() else panic("every pipe begins at the source") }

// Whether it's the same vent in the same place, whatever its width and its flow are now.
pub spec fn Vent.is_still(self, was: Vent) -> Bool {
  @id == was.id and @pipe == was.pipe and @mouth == was.mouth
}

// Whether `now` begins with the vents of `was`, in order.
pub spec fn keeps_all(was: [Vent], now: [Vent]) -> Bool {
  was.size <= now.size and every i in 0..was.size { now[i].is_still(was[i]) }
}

pub spec fn keeps_all_but(closed: Int, was: [Vent], now: [Vent]) -> Bool {
  now.size == was.size - 1 and every i in 0..now.size {
    now[i].is_still(was[if i < closed { i } else { i + 1 }])
  }
}

// Whether the vent with this id has gone, and all the others are as they were.
pub spec fn closes_only(id: Size, was: [Vent], now: [Vent]) -> Bool {
  (any i in 0..was.size { was[i].id == id and keeps_all_but(i, was, now) })
    and every vent in now { vent.id != id }
}

pub type Vents { pub readonly supply: Supply, pub readonly open: List<Vent>, next_id: Size }
  // The flow leaving the open vents adds up to the supply, so there's always one open.
  claim @open.sum(vent => vent.flow) == @supply
  claim @open.size > 0
  claim is_fair(@open)

  // They're in the order that they were opened, and no id is used twice.
  claim every j in 0..@open.size {
    @open[j].id < @next_id and every i in 0..j { @open[i].id < @open[j].id }
  }

  claim every method except [set_supply] { @supply == old @supply }

// A wider vent never carries less than a narrower one.
spec fn is_fair(vents: [Vent]) -> Bool {
  every i in 0..vents.size {
    every j in 0..vents.size {
      if vents[i].bore > vents[j].bore { vents[i].flow >= vents[j].flow }
    }
  }
}

pub spec fn has_separate_mouths(vents: [Vent]) -> Bool {
  every j in 0..vents.size {
    every i in 0..j { vents[i].mouth != vents[j].mouth }
  }
}

pub fn Vents.new(supply: Supply, take pipe: List<Spot>, mouth: Spot) -> Vents {
  Vents { supply, open: [Vent { id: 0, pipe, mouth, flow: supply }], next_id: 1 }
}

pub fn Vents.set_supply(edit self, supply: Supply) {
  claim @supply == supply
  claim @open.size == old @open.size and keeps_all(old @open, @open)

  @supply = supply
  share(supply, edit @open)
}

pub fn Vents.has_mouth(self, spot: Spot) -> Bool { @open.any(vent => vent.mouth == spot) }

// Opens a new vent, which goes last, and returns its name.
pub fn Vents.add(edit self, take pipe: List<Spot>, mouth: Spot) -> Char {
  claim @open.size == old @open.size + 1 and keeps_all(old @open, @open)
  claim @open.last() is some(new)
    and new.pipe == old pipe
    and new.mouth == mouth
    and new.name() == result

  vent = Vent { id: @next_id, pipe, mouth }
  name = vent.name()
  @open.push(vent)
  @next_id += 1
  share(@supply, edit @open)
  name
}

// Closes a vent and returns it. The last one can't be closed, since the supply has to go somewhere.
pub fn Vents.close(edit self, index: Size) -> Vent? {
  require index < @open.size

  claim (result is none) == (old @open.size == 1)
  claim if result is none { identical(self, old self) }
  claim if result is some(vent) {
    vent == (old @open)[index] and keeps_all_but(index, old @open, @open)
  }

  if @open.size == 1 { return none }
  closed = @open.remove(index)
  share(@supply, edit @open)
  closed
}

pub fn Vents.set_bore(edit self, index: Size, bore: Bore) {
  require index < @open.size

  claim @open.size == old @open.size and keeps_all(old @open, @open)

  @open[index].bore = bore
  share(@supply, edit @open)
}

pub fn Vents.reroute(edit self, index: Size, take pipe: List<Spot>, mouth: Spot) {
  require index < @open.size

  claim @open
    == (old @open).with_item_at(index, Vent { ..(old @open)[index], pipe: old pipe, mouth })

  @open[index].pipe = pipe
  @open[index].mouth = mouth
}

// Hands out the supply a unit at a time, as seats are in a Sainte-Laguë election. Unlike rounding
// each share, this never takes flow from a vent when another one narrows or closes.
fn share(supply: Supply, edit vents: List<Vent>) {
  require vents.size > 0

  claim vents.size == old vents.size and keeps_all(old vents, vents)
  claim vents.sum(vent => vent.flow) == supply
  claim is_fair(vents)

  for edit vent in vents { vent.flow = 0 }
  for given in 0..supply {
    invariant vents.sum(vent => vent.flow) == given and is_fair(vents)

    vents[least_served(vents)].flow += 1
  }
}

// Returns the position of the first vent that has the most width for its flow.
fn least_served(vents: [Vent]) -> Size {
  require vents.size > 0

  claim result < vents.size
  claim every vent in vents { not is_served_less(vent, vents[result]) }

  var best: Size = 0
  for index, vent in vents {
    if is_served_less(vent, vents[best]) { best = index }
  }

  best
}

fn is_served_less(vent: Vent, other: Vent) -> Bool {
  vent.bore * (2 * other.flow + 1) > other.bore * (2 * vent.flow + 1)
}
