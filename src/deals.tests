import codec
import sha256
import ./game { files_the_deck, position, years_of }

pub fn numbered(number: DealNumber, holds: Holds = 3) -> Frozen<Deal> {
  Deal.find(number, holds) else panic("no win was found")
}

test "a deal holds the whole deck, and can be won" (number: DealNumber) {
  found = numbered(number)
  expect files_the_deck(found.opening, found.win)
}

test "the replay rejects moves that are illegal or that stop short" {
  start = position("81 61 |||")
  expect wins(start, [:file(0), :file(0)])
  expect not wins(start, [:file(0)]) and not wins(start, [:draw, :file(0), :file(0)])
}

test "a number keeps its deal" {
  stock = "46 63 31 61 48 03 93 91 78 36 13 11 26 53 83 66 96 18 73 76 23 21 51 56 43 16 06 86"
  expect opening_of(1)
    == position("41 33 58 | 28 88 81 | 38 68 71 | 01 08 98", stock: stock, cutoff: 1950)
  expect opening_of(2) != opening_of(1)
}

test "a random deal has its number's cards, and can be won with the holds that were asked for" {
  set_time_limit(120s)
  holds = each(0..=3)
  for _ in 0..50 {
    found = Deal.random(holds)
    expect found == numbered(found.number, holds)
    full = opening_of(found.number)
    expect found.opening.columns == full.columns and found.opening.stock == full.stock
    expect found.opening.holds_left == holds and found.win.count(move => move is :hold) <= holds
    expect files_the_deck(found.opening, found.win)
  }
}

test "a named deal isn't refused just because its win takes a long search" {
  set_time_limit(120s)
  found = numbered(1054, holds: 0)  // This takes over 100,000 positions.
  expect wins(found.opening, found.win) and not found.win.has(:hold)
}

// If this fails, a search has changed. Undo that change, and don't copy the new digest.
test "the first 100 numbers keep their cards, whether they start, and their wins" {
  set_time_limit(120s)
  var record = ""
  for number in 1..=100 {
    found = Deal.find(number, holds: number % 4) else continue
    var played = copy found.opening
    record += "{number}: {years_of(played.columns.flat_map(pile => pile) + played.stock)}\n"
    for move in found.win { played.play(move) }
    record += "{found.win.size} moves file {years_of(played.filed)}\n"
  }

  expect codec.hex(sha256.sha256(record))
    == "4f5394b32a29ff709a8dac02fadd45e423fa0c8c36c7a6849b40f1eae191606e"
}
