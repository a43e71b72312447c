// What a tick's deposits do: they add rock, and narrow the vents.
part of chimney

// Lays down a tick's worth of rock around the vents.
pub fn Chimney.grow(edit self, water: Water, tick: Size, edit rng: Rng) {
  claim keeps_rock(old @terrain, @terrain)
  claim every spot: Spot {
    (old @terrain).is_rock(spot)
      or @terrain.at(spot) is none
      or @terrain.at(spot) == @crust_at(tick)
  }

  fresh = Rock { form: :crust, layer: @layers.size - 1, laid_at: tick }
  for index in 0..@vents.open.size {
    invariant @vents.open.size == old @vents.open.size and is_sound(@terrain, @vents.open)

    vent = @vents.open[index]
    growth = deposits.growth(vent, @terrain, @vents, water, edit rng) else continue
    match growth {
      :crust(spot) => @terrain.grow(spot, fresh)
      :longer_pipe(mouth) => {
        @terrain.grow(vent.mouth, fresh)
        @vents.reroute(index, vent.pipe + [vent.mouth], mouth)
      }
    }
  }
}

// Narrows every vent by a tick's worth of deposits.
pub fn Chimney.choke(edit self, edit rng: Rng, edit news: List<News>) {
  for index in reverse 0..@vents.open.size {
    vent = @vents.open[index]
    name = vent.name()
    if Bore.of(vent.bore - deposits.narrowing(vent, edit rng)) is some(bore) {
      @vents.set_bore(index, bore)
    } else if @vents.close(index) is none {
      @vents.set_bore(index, full_bore)
      news.push(:blew_open(name))
    } else {
      news.push(:choked(name))
    }
  }
}
