import json
import ./samples { all_pairings, paired, shuffled }

test "a list that doesn't pair every end is refused" {
  expect Pairing.from_partners([1, 0, 3, 2]) is not none
  expect Pairing.from_partners([1, 0, 2, 3]) is none
  expect Pairing.from_partners([1, 2, 3, 0]) is none
  expect Pairing.from_partners([1, 0, 1]) is none
  expect Pairing.from_partners([-1, 4]) is none
}

test "a saved pairing is checked as it's read" {
  expect json.try_decode<Pairing>(`{"partners":[1,0]}`) == paired("1-2")
  expect json.try_decode<Pairing>(`{"partners":[1,1]}`) is none
}

test "each pair is listed once, by its lower end" {
  expect paired("4-2 6-1 3-5").pairs() == [Pair.of(0, 5), Pair.of(1, 3), Pair.of(2, 4)]
}

test "a shuffle makes eight noodles, whatever its seed" (seed: Int) {
  expect shuffled(8, seed).pairs().size == 8
}

test "a shuffle makes each pairing about as often as the others" {
  dealt = List.filled_by(3000, seed => shuffled(3, seed))
  expect all_pairings(3).size == 15
  for pairing in all_pairings(3) { expect 150 < dealt.count(it => it == pairing) < 250 }
}
