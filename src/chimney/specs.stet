// The terms that claims about the chimney are written in. Nothing here runs.
part of chimney

// No rock hangs in the water, and all of the water is joined to the open sea. So every vent leads
// out to the sea, since it has a mouth of its own in the water.
spec fn is_sound(terrain: Terrain, vents: [Vent]) -> Bool {
  is_whole(terrain)
    and has_separate_mouths(vents)
    and every vent in vents { leads_out(vent.pipe, vent.mouth, terrain) }
}

// The pipe runs unbroken through rock from the source, and ends at water.
spec fn leads_out(pipe: [Spot], mouth: Spot, terrain: Terrain) -> Bool {
  is_pipe(pipe, terrain) and pipe[pipe.size - 1].touches(mouth) and terrain.spec_is_water(mouth)
}

spec fn is_pipe(pipe: [Spot], terrain: Terrain) -> Bool {
  pipe.size > 0
    and pipe[0] == source
    and (every spot in pipe { terrain.spec_is_rock(spot) })
    and every i in 1..pipe.size { pipe[i - 1].touches(pipe[i]) }
}

// Each of these places is rock, and gives a next step that's another of them or the mouth.
spec fn points_to(mouth: Spot, steps: Map<Spot, Spot>, terrain: Terrain) -> Bool {
  every spot, next in steps {
    terrain.spec_is_rock(spot) and spot.touches(next) and (next == mouth or steps.has(next))
  }
}

spec fn records_every_move(layers: Int, terrain: Terrain, debris: [Debris]) -> Bool {
  every layer in first_layers..layers { is_recorded(layer, terrain, debris) }
}

// Some of this layer's rock is standing, or is on its way down.
spec fn is_recorded(layer: Int, terrain: Terrain, debris: [Debris]) -> Bool {
  (any spot: Spot { terrain.at(spot) is some(rock) and rock.layer == layer })
    or any piece in debris { piece.rock.layer == layer }
}

proof fn falling_keeps_the_record(
  layer: Int,
  before: Chimney,
  terrain: Terrain,
  debris: [Debris],
  body: [Spot],
) {
  require is_recorded(layer, before.terrain, before.debris)
  require every spot: Spot {
    body.has(spot) or terrain.at(spot) == before.terrain.at(spot)
  }

  require debris.size == before.debris.size + body.size
  require every i, piece in before.debris { debris[i] == piece }
  require every i, spot in body {
    before.terrain.at(spot) == debris[before.debris.size + i].rock
  }

  claim is_recorded(layer, terrain, debris)
}

// What a drill that works does: one new vent, and one new layer, which has its borehole.
pub spec fn has_drilled(before: Chimney, after: Chimney, mouth: Spot, tick: Size) -> Bool {
  after.vents.open.size == before.vents.open.size + 1
    and keeps_all(before.vents.open, after.vents.open)
    and after.vents.open.last() is some(vent)
    and vent.mouth == mouth
    and after.layers == before.layers + [Layer { cause: :drilling(vent.name()), tick }]
    and marks_only(vent, :borehole, before, after)
}

// What a plug that works does: one vent fewer, and one new layer, which has the plug.
pub spec fn has_plugged(before: Chimney, after: Chimney, aim: Spot, tick: Size) -> Bool {
  before.vent_near(aim) is some(index)
    and before.vents.open.get(index) is some(vent)
    and keeps_all_but(index, before.vents.open, after.vents.open)
    and after.layers == before.layers + [Layer { cause: :plugging(vent.name()), tick }]
    and marks_only(vent, :plug, before, after)
}

// One place by the end of this vent's pipe is in the new layer, and all other rock is in the layer
// that it was.
spec fn marks_only(vent: Vent, form: Form, before: Chimney, after: Chimney) -> Bool {
  vent.pipe.last() is some(lip) and any site: Spot {
    before.terrain.is_nearest_spare(site, lip)
      and after.terrain.at(site) is some(mark)
      and mark.form == form
      and mark.layer == before.layers.size
      and every spot: Spot {
        spot == site or after.terrain.at(spot)?.layer == before.terrain.at(spot)?.layer
      }
  }
}

// Whether this is water that touches the chimney, and has no vent yet.
spec fn Chimney.is_at_wall(self, spot: Spot) -> Bool {
  not @terrain.is_rock(spot)
    and not @vents.has_mouth(spot)
    and any wall in spot.neighbors() { @terrain.is_chimney(wall) }
}

pub spec fn Chimney.has_wall_near(self, aim: Spot) -> Bool {
  any spot in every_spot { spot.is_within(6, aim) and @is_at_wall(spot) }
}

pub spec fn Chimney.is_nearest_wall(self, mouth: Spot, aim: Spot) -> Bool {
  @is_at_wall(mouth) and every spot in every_spot {
    if @is_at_wall(spot) { mouth.squared_distance(aim) <= spot.squared_distance(aim) }
  }
}

// Whether there's a vent within three columns, and it isn't the only one that's open.
pub spec fn Chimney.has_spare_vent_near(self, aim: Spot) -> Bool {
  @vents.open.size > 1 and any vent in @vents.open { vent.mouth.is_within(3, aim) }
}

// Every place that was rock is just as it was.
pub spec fn keeps_rock(before: Terrain, after: Terrain) -> Bool {
  every spot: Spot { before.at(spot) is none or after.at(spot) == before.at(spot) }
}

// Any rock that wasn't there before, just as it is, is either rubble or `fresh`.
pub spec fn gains_only(fresh: Rock, before: Terrain, after: Terrain) -> Bool {
  every spot: Spot {
    if after.at(spot) is some(rock) {
      before.at(spot) == rock or rock.form is :rubble or rock == fresh
    }
  }
}

// What the vents lay down in this tick.
pub spec fn Chimney.crust_at(self, tick: Size) -> Rock {
  Rock { form: :crust, layer: @layers.size - 1, laid_at: tick }
}

// Whether there's a crack whose warning has run out.
pub spec fn Chimney.is_due_to_fall(self, tick: Int) -> Bool {
  @crack is some(crack) and crack.breaks_at <= tick
}

pub spec fn Chimney.is_cracked_at(self, aim: Spot) -> Bool {
  @crack is some(crack) and any spot in crack.neck { spot == aim or spot.touches(aim) }
}

// Whether there's a crack with rock in it that's no older than this tick.
pub spec fn Chimney.is_cemented_since(self, tick: Int) -> Bool {
  @crack is some(crack)
    and any spot in crack.neck { @terrain.at(spot) is some(rock) and rock.laid_at >= tick }
}
