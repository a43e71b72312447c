// The search for a new vent's pipe.
part of chimney

// Returns a pipe from the source, which follows an open one and then takes the shortest way through
// the rock.
fn Chimney.pipe_to(self, mouth: Spot) -> List<Spot> {
  proved require @terrain.spec_is_water(mouth)

  claim leads_out(result, mouth, @terrain)

  var toward_mouth = Map<Spot, Spot>(), frontier = Deque<Spot>()
  frontier.push_back(mouth)
  while frontier.pop_front() is some(spot) {
    invariant points_to(mouth, toward_mouth, @terrain)
    invariant every waiting in frontier { waiting == mouth or toward_mouth.has(waiting) }

    for vent in @vents.open {
      junction = vent.pipe.find(spot) else continue
      var pipe = copy vent.pipe[..junction + 1], last = spot
      while toward_mouth.get(last) is some(next) and next != mouth {
        invariant is_pipe(pipe, @terrain) and pipe[pipe.size - 1] == last and toward_mouth.has(last)

        pipe.push(next)
        last = next
      }

      return pipe
    }

    for neighbor in spot.neighbors() {
      invariant points_to(mouth, toward_mouth, @terrain)
      invariant spot == mouth or toward_mouth.has(spot)
      invariant every waiting in frontier { waiting == mouth or toward_mouth.has(waiting) }

      is_drillable = if spot == mouth {
        @terrain.is_chimney(neighbor)
      } else {
        @terrain.is_rock(neighbor)
      }

      if is_drillable and not toward_mouth.has(neighbor) {
        toward_mouth[neighbor] = spot
        frontier.push_back(neighbor)
      }
    }
  }

  panic("all rock is joined to the source, where every pipe begins")
}
