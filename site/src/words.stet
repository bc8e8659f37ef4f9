// How things are put on the screen, where ends are numbered from 1.
import ./rules/pairing { Pair }

pub fn pair(ends: Pair) -> Text { "{ends.low + 1}–{ends.high + 1}" }
