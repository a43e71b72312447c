// What the player should hear about. A vent is given by its letter.

pub type News = choked(Char) | blew_open(Char) | crabs_came | cracked | mended | toppled

pub fn News.message(self) -> Text {
  match self {
    :choked(name) => "Vent {name} has choked shut, and the others take its flow."
    :blew_open(name) => "Vent {name} was the last way out, and the pressure blew it wide again."
    :crabs_came => "A crab has smelled the worms. Crabs won't cross warm water."
    :cracked => "An old spire is cracking! Press c to see. Drilling there cements it."
    :mended => "Fresh mineral has cemented the crack."
    :toppled => "The spire has toppled."
  }
}
