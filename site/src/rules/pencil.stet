// The player's own guesses on the napkin. No other rule reads them.
import json { Json }
import ./napkin { Napkin }
import ./pairing { Pair }

pub data Mark { pair: Pair, is_yes: Bool }
pub Mark is Json

pub type Pencil { marks: List<Mark> = [] }
pub Pencil is Json

pub fn Pencil.new() -> Pencil { Pencil {} }

// This is true for a yes, false for a no, and none for a blank.
pub fn Pencil.says(self, pair: Pair) -> Bool? {
  @marks.first_where(mark => mark.pair == pair)?.is_yes
}

// Goes from blank to no, then to yes, and back to blank.
pub fn Pencil.cycle(edit self, pair: Pair) {
  claim @says(pair) == match old @says(pair) {
    none => some(false)
    some(false) => some(true)
    some(true) => none
  }

  claim every mark: Mark {
    mark.pair == pair or @marks.has(mark) == old @marks.has(mark)
  }

  before = @says(pair)
  @marks.retain(mark => mark.pair != pair)
  if before != true { @marks.push(Mark { pair, is_yes: before == false }) }
}

// Rubs out the marks on the pairs that the napkin has settled, and returns those that were wrong.
pub fn Pencil.rub_out(edit self, napkin: Napkin) -> List<Mark> {
  claim every mark: Mark {
    @marks.has(mark) == (old @marks.has(mark) and napkin.reason(mark.pair) is none)
  }

  claim every mark: Mark {
    result.has(mark)
      == (old @marks.has(mark)
        and if mark.is_yes { napkin.rules_out(mark.pair) } else { napkin.is_sure(mark.pair) })
  }

  wrong = @marks.filter(mark => napkin.reason(mark.pair)?.is_sure() == not mark.is_yes)
  @marks.retain(mark => napkin.reason(mark.pair) is none)
  wrong
}
