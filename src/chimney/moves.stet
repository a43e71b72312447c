// The player's two moves: drilling a vent and plugging one.
part of chimney

pub table Refusal | message: Str {
  too_late        | "The years are over."
  no_bit          | "You have no drill bit left. Another is on its way."
  no_wall         | "There's nothing to drill here. Move to the chimney's wall."
  no_vent         | "There's no vent here. Tab jumps to one."
  last_vent       | "That's the last vent, and the water has to get out. Drill another first."
}

// How many columns of water a tool can reach across.
const drill_reach = 6
const plug_reach = 3

// Drills at the wall that's nearest to `aim`, and returns the new vent's mouth.
pub fn Chimney.drill(edit self, aim: Spot, tick: Size) -> Spot {
  claim if fails { identical(self, old self) }
  claim if succeeds { has_drilled(old self, self, result, tick) }
  claim if succeeds { (old self).is_nearest_wall(result, aim) }
  claim if (old self).has_wall_near(aim) { succeeds }
  claim if succeeds and (old self).is_cracked_at(aim) { @is_cemented_since(tick) }

  mouth = @drill_site(aim) else fail Refusal.no_wall
  pipe = @pipe_to(mouth)
  site = @terrain.spare_rock_near(pipe[pipe.size - 1])

  // The borehole goes in the wall that's nearest to a pipe, which may not touch the crack.
  if @crack_near(aim) is some(spot) { @terrain.cement(spot, tick) }
  @terrain.put(site, Rock { form: :borehole, layer: @layers.size, laid_at: tick })
  proof recoloring_keeps_it_whole(old @terrain, @terrain)
  name = @vents.add(pipe, mouth)
  @layers.push(Layer { cause: :drilling(name), tick })
  mouth
}

// Returns a place in the crack that's at `aim`, or else shares a side with it.
fn Chimney.crack_near(self, aim: Spot) -> Spot? {
  crack = try @crack
  if crack.neck.has(aim) { aim } else { crack.neck.first_where(spot => spot.touches(aim)) }
}

// The seafloor is too hard to open a vent in, so a site has to touch the chimney's own rock.
fn Chimney.drill_site(self, aim: Spot) -> Spot? {
  claim if result is some(spot) { @terrain.spec_is_water(spot) and not @vents.has_mouth(spot) }
  claim if result is some(spot) { @is_nearest_wall(spot, aim) }
  claim if @has_wall_near(aim) { result is not none }

  every_spot
    .filter(spot => @terrain.is_chimney(aim) or spot.is_within(drill_reach, aim))
    .filter(spot => not @terrain.is_rock(spot) and not @vents.has_mouth(spot))
    .filter(spot => spot.neighbors().any(wall => @terrain.is_chimney(wall)))
    .min_by(spot => spot.squared_distance(aim))
}

// Plugs the vent that's nearest to `aim`.
pub fn Chimney.plug(edit self, aim: Spot, tick: Size) {
  claim if fails { identical(self, old self) }
  claim if succeeds { has_plugged(old self, self, aim, tick) }
  claim succeeds == (old self).has_spare_vent_near(aim)

  index = @vent_near(aim) else fail Refusal.no_vent
  vent = @vents.close(index) else fail Refusal.last_vent
  site = @terrain.spare_rock_near(vent.lip())
  @terrain.put(site, Rock { form: :plug, layer: @layers.size, laid_at: tick })
  proof recoloring_keeps_it_whole(old @terrain, @terrain)
  @layers.push(Layer { cause: :plugging(vent.name()), tick })
}

// Returns the position among the open vents of the one that a plug would go in.
pub fn Chimney.vent_near(self, aim: Spot) -> Size? {
  claim (result is none) == every vent in @vents.open { not vent.mouth.is_within(3, aim) }
  claim if result is some(nearest) {
    nearest < @vents.open.size and every vent in @vents.open {
      @vents.open[nearest].mouth.squared_distance(aim) <= vent.mouth.squared_distance(aim)
    }
  }

  claim every i, vent in @vents.open {
    if vent.mouth == aim { result == i }
  }

  index = @vents.open.find_min_by(vent => vent.mouth.squared_distance(aim))
    else panic("a vent is always open")
  if @vents.open[index].mouth.is_within(plug_reach, aim) { index } else { none }
}
