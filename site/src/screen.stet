// Which screen is up.

// A warm-up begins at one of these, and comes back to it.
pub type Card = title | pause

// A card `is_shielded` if it has come up unasked, while the player may still be tapping the beat.
// The invitation shows the snowmen that an address has brought, until the game is started.
pub type Screen =
  | title(is_shielded: Bool)
  | invitation
  | game
  | pause(is_shielded: Bool)
  | warm_up(from: Card)

pub fn Card.screen(self, is_shielded: Bool) -> Screen {
  match self {
    :title => :title(is_shielded)
    :pause => :pause(is_shielded)
  }
}

// The card that's showing, if any.
pub fn Screen.card(self) -> Card? {
  match self {
    :title(_) => Card.title
    :pause(_) => Card.pause
    :invitation | :game | :warm_up(_) => none
  }
}

pub fn Screen.is_shielded(self) -> Bool { self is :title(true) | :pause(true) }

// Whether there's a snowman in the yards, even one whose first ball is still to come.
pub fn Screen.has_snowman(self) -> Bool { self is not :title(_) | :warm_up(:title) }

// Whether the game has been started, though it may be paused.
pub fn Screen.is_started(self) -> Bool { self is :game | :pause(_) | :warm_up(:pause) }
