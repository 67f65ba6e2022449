import ./current { Name, Speed }
import ./stock { FishCount }

test "numbers are read as they're written in English or in Greek" {
  expect read_entry<FishCount>(each("1250000", " 1,250,000 ", "1.250.000")) == 1_250_000
  expect read_entry<Speed>(each("3.5", "3,5")) == 3.5
  expect read_entry<Speed>("12") == 12.0
}

test "a count reads back from how the page writes it" (fish: FishCount) {
  expect read_entry<FishCount>(fish.with_commas()) == fish
}

test "a mark that doesn't separate thousands isn't just dropped" {
  text = each("2,5", "12.50", "0.500", "1234,567", "1,000.500", "1,00,000", ",500")
  expect read_entry<FishCount>(text) fails Refusal { reason: "Enter a whole number." }
}

test "a speed isn't rounded to fit" {
  expect read_entry<Speed>(each("3.55", "0,45")) fails Refusal {
    reason: "Enter a number with at most one decimal place.",
  }
}

test "a name is left as it was typed" {
  name = each("1,000", "Άπνοια, 3.5")
  expect read_entry<Name>(name) == name
}

test "any text is either read or explained" (keys: List<u8>) {
  text = keys.map(key => ["0", "1", "9", "999999", ".", ",", "-", " ", "é"][key % 9]).join("")
  _ = read_entry<Speed>(text) catch refusal { expect refusal.reason.ends_with(".") }
  _ = read_entry<FishCount>(text) catch refusal { expect refusal.reason.ends_with(".") }
}
