// Each join on the plate has a color of its own, which it keeps while the others change.
import ../rules/pairing { Pair }
import ./pasta { Dough }

const palette: List<Dough> = [:join, :sky, :rose, :squid, :violet, :teal, :cobalt, :beet]

// The join that has each color of the palette, if any.
pub type Dyes { wearers: List<Pair?> = List.filled(palette.size, none) }

pub fn Dyes.new() -> Dyes { Dyes {} }

pub fn Dyes.follow(edit self, joins: [Pair]) {
  for edit wearer in @wearers {
    if wearer is some(join) and not joins.has(join) { wearer = none }
  }

  for join in joins {
    if @wearers.has(join) { continue }
    spare = @wearers.find(none) else panic("there's a color for every join")
    @wearers[spare] = join
  }
}

pub fn Dyes.dough(self, join: Pair) -> Dough {
  palette[@wearers.find(join) else panic("the dyes follow the joins")]
}
