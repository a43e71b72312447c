// What the player should hear about. A vent is given by its letter.

pub type News = choked(Char) | blew_open(Char)

pub fn News.message(self) -> Text {
  match self {
    :choked(name) => "Vent {name} has choked shut, and the others take its flow."
    :blew_open(name) => "Vent {name} was the last way out, and the pressure blew it wide again."
  }
}
