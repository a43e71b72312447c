// What the player should hear about. A vent is given by its letter.

pub type News =
  | supply_changed(from: Size, to: Size)
  | choked(Char)
  | blew_open(Char)
  | crabs_came
  | cracked
  | mended
  | toppled

pub fn News.message(self) -> Text {
  match self {
    :supply_changed(from, to) if to > from =>
      "The supply surges from {from} to {to}. Every plume swells."
    :supply_changed(from, to) => "The supply ebbs from {from} to {to}. Every plume shrinks."
    :choked(name) => "Vent {name} has choked shut, and the others take its flow."
    :blew_open(name) => "Vent {name} was the last way out, and the pressure blew it wide again."
    :crabs_came => "A crab has smelled the worms. Crabs won't cross warm water."
    :cracked => "An old spire is cracking! Press c to see. Drilling there cements it."
    :mended => "Fresh mineral has cemented the crack."
    :toppled => "The spire has toppled."
  }
}

expect News.supply_changed(20, 30).message().starts_with("The supply surges from 20 to 30.")
expect News.supply_changed(30, 20).message().starts_with("The supply ebbs from 30 to 20.")
expect News.choked('B').message().starts_with("Vent B has choked shut")
