// The sentences and manuscripts that several subjects' tests use.
import ../fodt { change, comment, end, p, region, sketch, start }

// These have 20 words each.
pub const boat = "The boat put Ida ashore at dusk, with one trunk and a goat, and turned back before she could wave."
pub const climb = "She climbed the path to the lighthouse, knocked twice on the salt-stained door, and found that nobody was at home."
pub const ship = "At midnight there was a ship, and it was making straight for the rocks below the tower where she stood."

// How the list quotes their ends.
pub const boat_start = "[The boat put Ida ashore at dusk, with …]"
pub const boat_end = "[… goat, and turned back before she could wave.]"
pub const climb_end = "[… door, and found that nobody was at home.]"
pub const ship_start = "[At midnight there was a ship, and it …]"
pub const ship_end = "[… the rocks below the tower where she stood.]"

pub const epigraph = "The sea has no memory of the ships it takes."  // ten words
pub const address_line = "12 Harbor St."
pub const shop_address = "https://shop.example/unlit-lamp"

// Each chapter has 12 words, and the first has two more if Ed's edit is accepted.
pub fn three_chapters() -> Text {
  region("new", change("insertion", "Ed"))
    + sketch("^Chapter 1|P")
    + p("{start("new")}Ed's words.{end("new")}{comment("Too flat?")}")
    + sketch("^Chapter 2|P|^Chapter 3|P")
}
