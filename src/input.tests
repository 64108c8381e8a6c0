import random

const tile = `{"name": "Tile", "unit": "m2", "needs": [{"quantity": 80, "deadline": "2027-03-01"}]}`

const sample = `{"materials": [`
  + tile
  + "],\n"
  + `"quotes": [{"supplier": "Acme", "delivery_date": "2027-02-20", "delivery_charge": 40,`
  + `"offers": [{"material": "Tile", "pack": "box", "size": 15.5, "unit": "ft2", "price": 21.5,`
  + `"per": "yd2", "discounts": [{"at_least": 90, "price": 19}, {"at_least": 50, "price": 20}]}]}]}`

// The complaint about the sample, once one piece of it has been replaced.
fn complaint(piece: Str, replacement: Str) -> Text {
  _ = parse(sample.replace(piece, replacement)) catch e { return e.message }
  "accepted"
}

test "a job is read exactly" {
  entered = parse(sample)
  expect entered.materials[0].waste_percent == 0
  offer = entered.quotes[0].offers[0]
  expect offer.size == 15.5 and offer.per == :yd2 and offer.stock_packs is none
  expect parse("\u{feff}{sample}") == entered
}

test "an offer has to fit a listed material" {
  expect complaint(`"material": "Tile"`, `"material": "Tiles"`)
    == "Acme, box of Tiles: that material isn't listed"
  expect complaint("ft2", "kg") == "Acme, box of Tile: kg can't be converted to m2"
  expect complaint("yd2", "yd") == "Acme, box of Tile: yd can't be converted to m2"
}

test "a discount can't raise the price" {
  expect complaint(": 20}", ": 22}")
    == "Acme, box of Tile: the discount for at least 50 raises the price"
  expect complaint(": 19}", ": 21}")
    == "Acme, box of Tile: the discount for at least 90 raises the price"
}

// The complaint about the sample, with these terms on its quote.
fn complaint_about_terms(terms: Str) -> Text { complaint("40,", "40, {terms},") }

fn complaint_about_discounts(discounts: [(Str, Str)]) -> Text {
  listed =
    discounts.map(((at_least, charge)) => "\{\"at_least\": {at_least}, \"charge\": {charge}}")
  complaint_about_terms("\"delivery_discounts\": [{listed.join(", ")}]")
}

test "a delivery discount can't raise the charge" {
  refusal = "Acme, delivery on 2027-02-20: the discount for at least 500 raises the charge"
  expect complaint_about_discounts([("500", "40.01")]) == refusal
  expect complaint_about_discounts([("500", "20"), ("250", "0")]) == refusal
  expect complaint_about_discounts([("500", "20"), ("500", "0")]) == refusal
  expect complaint_about_discounts([("500", "0"), ("250", "40"), ("500", "0")]) == "accepted"
  expect complaint_about_discounts([]) == "accepted"
}

test "terms have a delivery charge's limits, and a threshold is above 0" {
  for amount in ["0", "0.01", "1000000000", "-0.01", "0.001", "1000000000.01"] {
    is_charge = complaint("40", amount) == "accepted"
    expect (complaint_about_terms("\"minimum_order\": {amount}") == "accepted") == is_charge
    expect (complaint_about_discounts([(amount, "0")]) == "accepted")
      == (is_charge and amount != "0")
  }

  expect complaint_about_discounts([("500", "-1")])
    == `line 2: "quotes[0].delivery_discounts[0].charge": must be 0 to 1000000000`
}

test "names can't be confused" {
  expect complaint(tile, "{tile}, {tile}") == "Tile is listed twice"
  shouted = tile.replace("Tile", "TILE ")
  expect complaint(tile, "{tile}, {shouted}") == `"Tile" is also spelled "TILE "`
  expect complaint_about_groups("hall", "Hall") == `"hall" is also spelled "Hall"`
}

// The complaint about a job whose tile and trim are in these match groups.
fn complaint_about_groups(first: Str, second: Str) -> Text {
  grouped = tile.replace(`"Tile"`, `"Tile", "match_group": "` + first + `"`)
  trim = tile.replace(`"Tile"`, `"Trim", "match_group": "` + second + `"`)
  complaint(tile, "{grouped}, {trim}")
}

test "a pasted no-break space doesn't split a match group" {
  expect complaint_about_groups("main hall", "main\u{a0}hall")
    == `"main hall" is also spelled "main<U+00A0>hall"`
}

test "no space or invisible character makes a second name that reads like the first" {
  for code in 0..0x11_0000 {
    c = Char.of(u32(code)) else continue
    if not c.is_space() and not unicode.is_default_ignorable(c) { continue }

    within_name = if c.is_space() { "main{c}hall" } else { "main ha{c}ll" }
    for twin in ["{c}main hall", "main {c}hall", "main hall {c}", within_name] {
      expect (complaint_about_groups("main hall", twin) == "accepted") == (twin == "main hall")
    }
  }

  for other in ["main hall", "main háll", "main hall 2"] {
    expect complaint_about_groups("main hall", other) == "accepted"
  }
}

test "however two names are spaced, they're only told apart by a space between digits" (seed: u64) {
  var rng = random.new(seed)
  digits = ["1", "2", "٣"]
  symbols = ["1", "2", "٣", "a", "É", "ς", "床", "-", "."]
  gaps = [("", false), ("\u{200b}", false), (" ", true), ("  ", true), ("\u{200b}\u{a0}", true)]

  var first = "", second = "", previous = "", are_distinct = false
  for _ in 0..1 + rng.below(5) {
    symbol = symbols[rng.below(symbols.size)]
    (first_gap, first_shows) = gaps[rng.below(gaps.size)]
    (second_gap, second_shows) = gaps[rng.below(gaps.size)]
    first.add("{first_gap}{symbol}")
    second.add("{second_gap}{unicode.upper(symbol)}")
    if digits.has(previous) and digits.has(symbol) and first_shows != second_shows {
      are_distinct = true
    }

    previous = symbol
  }

  is_allowed = are_distinct or first == second
  expect (complaint_about_groups(first, second) == "accepted") == is_allowed
  expect (complaint_about_suppliers(first, second) == "accepted") == is_allowed
  expect (complaint_about_materials(first, second) == "accepted") == are_distinct
}

fn complaint_about_suppliers(first: Str, second: Str) -> Text {
  rest = `", "delivery_date": "2027-02-20", "delivery_charge": 0, "offers": []}, {"supplier": "`
  complaint("Acme", "{first}{rest}{second}")
}

fn complaint_about_materials(first: Str, second: Str) -> Text {
  complaint(tile, "{tile}, {tile.replace("Tile", first)}, {tile.replace("Tile", second)}")
}

test "a bad field is named, with its line" {
  expect complaint("15.5", "0")
    == `line 2: "quotes[0].offers[0].size": must be more than 0 and at most 1000000`
  expect complaint("40", "-1") == `line 2: "quotes[0].delivery_charge": must be 0 to 1000000000`
  expect complaint("40", "0.001")
    == `line 2: "quotes[0].delivery_charge": must have at most 2 digits after the point`
  expect complaint("03-01", "02-30")
    == `line 1: "materials[0].needs[0].deadline": must be a date, such as 2026-01-02`
  expect complaint("discounts", "discount")
    == `"quotes[0].offers[0]": line 2: discount isn't allowed here. Did you mean discounts?`
  expect complaint("Acme", `Ac\nme`)
    == `line 2: "quotes[0].supplier": can't be blank or hold control characters`
}

test "a syntax error gives its line once" {
  expect complaint("40", "x") == "must be JSON, but has a syntax error at line 2, column 83"
}

test "damaged input is read or refused, without a panic" (position: u16, new_byte: u8?) {
  var damaged = copy sample.bytes
  at = Int(position) % damaged.size
  if new_byte is some(byte) { damaged[at] = byte } else { damaged.truncate(at) }
  _ = parse(damaged) catch e { expect not e.message.is_empty() }
}
