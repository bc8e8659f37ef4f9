// What the picture is acting out.
import ./art/rings { Knot }
import ./art/scene { Show }
import ./hand
import ./rules/game { Game }
import ./rules/pairing { Pairing }

pub var current = Show.nothing

// This tells the picture to begin again, even if the new show is just like the last.
pub var times_begun = 0

pub live is_slate_out = @current is :untangling(_)

pub fn begin(next: Show) {
  hand.let_go()
  @current = next
  @times_begun += 1
}

// The slate pulls apart the loops that these noodles and joins make.
pub fn bring_slate_out(noodles: Pairing, joins: Pairing) {
  begin(:untangling(Knot { noodles, joins }))
}

// Goes back to the plate, or to the rack if the game is solved.
pub fn rest(game: Game) {
  if game.is_solved and game.revealed() is some(noodles) {
    begin(:lifted(noodles))
  } else {
    begin(:nothing)
  }
}
