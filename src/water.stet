// The plumes: how vent water rises, spreads, drifts with the tide and mixes into the sea.
import ./grid { Spot, area, every_spot }
import ./habitat { Reading }
import ./terrain { Terrain }
import ./vents { Vent, has_separate_mouths }

// What the vents have added to the sea water in one place. Warmth is lost sooner than the
// chemicals are, which is what leaves a livable band around each plume.
data Parcel { warmth: F64 = 0.0, chemicals: F64 = 0.0 }

pub type Water { parcels: List<Parcel> } where parcels.size == area

// These are the shares of a parcel that move or remain in one stir.
const sideways_spread = 0.2
const vertical_spread = 0.06
const full_lift = 0.38
const full_drift = 0.035
const warmth_kept = 0.93
const chemicals_kept = 0.975

const stirs_per_tick = 2

const sea_heat = 2.0
const vent_heat = 350.0
const sea_oxygen = 120.0

pub fn Water.new() -> Water { Water { parcels: List.filled(area, Parcel {}) } }

// `tide` is from -1, for a full current to the left, to 1.
pub fn Water.step(edit self, terrain: Terrain, vents: [Vent], tide: F64) {
  // Every vent feeds the sea at each of the two stirs.
  claim Water.take_in.calls.size == 2
  claim before Water.take_in(vents: feeding) { feeding == vents }

  for _ in 0..stirs_per_tick {
    @take_in(vents)
    @parcels = stirred(@parcels, terrain, tide)
  }
}

// This is the only way that anything gets into the sea.
fn Water.take_in(edit self, vents: [Vent]) {
  // Each mouth gets exactly its vent's flow, and no other place gets anything.
  claim if has_separate_mouths(vents) {
    every vent in vents {
      identical(@at(vent.mouth), (old self).at(vent.mouth).plus(vent.flow))
    }
  }

  claim every spot: Spot {
    (any vent in vents { vent.mouth == spot }) or identical(@at(spot), (old self).at(spot))
  }

  for done, vent in vents {
    invariant every spot: Spot {
      (any i in 0..done { vents[i].mouth == spot }) or identical(@at(spot), (old self).at(spot))
    }

    edit parcel = @parcels[vent.mouth.index()]
    parcel.warmth += F64(vent.flow)
    parcel.chemicals += F64(vent.flow)
  }
}

spec fn Water.at(self, spot: Spot) -> Parcel { @parcels[spot.index()] }

spec fn Parcel.plus(self, units: Size) -> Parcel {
  Parcel { warmth: @warmth + F64(units), chemicals: @chemicals + F64(units) }
}

// What rock blocks stays where it is, and what crosses the world's edge is gone.
fn stirred(parcels: [Parcel], terrain: Terrain, tide: F64) -> List<Parcel> {
  var next = List.filled(area, Parcel {})
  for spot in every_spot {
    if terrain.is_rock(spot) { continue }
    parcel = parcels[spot.index()]
    lift = full_lift * parcel.warmth / (parcel.warmth + 3.0)
    moves = [
      (-1, 0, sideways_spread - full_drift * tide),
      (1, 0, sideways_spread + full_drift * tide),
      (0, -1, vertical_spread),
      (0, 1, vertical_spread + lift),
    ]

    var staying = 1.0
    for (right, up, share) in moves {
      if terrain.has_rock(spot, right, up) { continue }
      staying -= share
      if spot.moved(right, up) is some(to) { next[to.index()].receive(parcel, share) }
    }

    next[spot.index()].receive(parcel, staying)
  }

  next
}

fn Parcel.receive(edit self, from: Parcel, share: F64) {
  @warmth += from.warmth * share * warmth_kept
  @chemicals += from.chemicals * share * chemicals_kept
}

// Vent water has no oxygen, and its sulfide uses up the sea's.
pub fn Water.reading(self, spot: Spot) -> Reading {
  parcel = @parcels[spot.index()]
  Reading {
    heat: whole(sea_heat + (vent_heat - sea_heat) * parcel.warmth / (parcel.warmth + 15.0)),
    sulfide: whole(parcel.chemicals * 60.0),
    oxygen: whole(sea_oxygen / (1.0 + (parcel.chemicals / 2.4).powi(2))),
  }
}

fn whole(amount: F64) -> Size {
  Size(amount.round().to_int() else panic("a parcel holds a finite amount"))
}
