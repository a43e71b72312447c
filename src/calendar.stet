// The game's years, and how much water each of them brings.
import random { Rng }
import ./vents { Supply }

pub const years = 15
pub const ticks_per_year = 240
pub const ticks_per_month = ticks_per_year / 12
pub const last_tick = years * ticks_per_year

const first_supply = 24
const least_supply = 12
const most_supply = 40

// Counts from 1. The last tick still belongs to the last year.
pub fn year_of(tick: Size) -> Size {
  claim 1 <= result <= years

  min(tick / ticks_per_year + 1, years)
}

// Returns each year's supply. It always changes by enough to move the band.
pub fn supplies(edit rng: Rng) -> List<Supply> {
  claim result.size == years and result[0] == 24
  claim every supply in result { 12 <= supply <= 40 }
  claim every i in 1..result.size { 3 <= (result[i] - result[i - 1]).abs() <= 12 }

  var planned: List<Supply> = [first_supply]
  while planned.size < years {
    next = rng.between(least_supply, most_supply)
    if 3 <= (next - planned[planned.size - 1]).abs() <= 12 { planned.push(next) }
  }

  planned
}

expect [0, 239, 240, last_tick - 1, last_tick].map(tick => year_of(tick)) == [1, 1, 2, 15, 15]
