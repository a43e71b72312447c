// What a tube worm can tolerate.

// Heat is in °C, and the others are in µM. These are whole numbers, so that the rules judge exactly
// what the player reads.
pub data Reading { heat: Size, sulfide: Size, oxygen: Size }

pub const max_heat = 40
pub const min_sulfide = 30
pub const min_oxygen = 50

pub table Verdict | title: Str {
  tolerable       | "just right"
  scalding        | "too hot"
  airless         | "no oxygen"
  barren          | "no food"
}

// The band, for claims to use. It has its own numbers, so that a slip in those above shows.
pub spec fn Reading.is_livable(self) -> Bool { @heat <= 40 and @sulfide >= 30 and @oxygen >= 50 }

// If several things are wrong, this gives the one that kills first.
pub fn Reading.verdict(self) -> Verdict {
  claim (result is :tolerable) == @is_livable()
  claim (result is :scalding) == (@heat > 40)
  claim (result is :airless) == (@heat <= 40 and @oxygen < 50)

  if @heat > max_heat {
    :scalding
  } else if @oxygen < min_oxygen {
    :airless
  } else if @sulfide < min_sulfide {
    :barren
  } else {
    :tolerable
  }
}

expect Reading { heat: 40, sulfide: 30, oxygen: 50 }.verdict() == :tolerable
expect Reading { heat: 41, sulfide: 0, oxygen: 0 }.verdict() == :scalding
expect Reading { heat: 40, sulfide: 0, oxygen: 49 }.verdict() == :airless
expect Reading { heat: 2, sulfide: 29, oxygen: 120 }.verdict() == :barren
