// What the tests of several modules share.
import ./payment { Coin }

// A stuffing that any starting purse can supply.
pub type FirstStuffing = List<Coin> where it.size == 4 and it.any(coin => coin != it[0])

// The words before a `back` line, as a player sits down and as a game starts.
pub const join_offer = "To take this seat from another connection, type: "
pub const start_offer = "If you're cut off, connect again and type: "

// The latest `back` line that follows these words, without its line ending.
pub fn back_line(told: Str, offer: Str) -> Text {
  lines = told.lines().filter_map(line => line.cut_text(offer).1)
  lines.last_where(line => line.starts_with("back ")) else panic("the player got no key")
}
