// Reads a job, and refuses one that doesn't make sense.
import json
import scan
import unicode
import ./job { Job, Material, Offer, Quote }
import ./units { Unit }

pub data Mistake { message: Text }

pub fn parse(bytes: [u8]) -> Job {
  text = (bytes.utf8() else fail Mistake { message: "the job isn't UTF-8" }).trim_prefix("\u{feff}")
  entered = json.decode_strict<Job>(text) catch e { fail Mistake { message: locate(e, text) } }

  check_spelling(entered.materials.map(material => material.name))
  check_spelling(entered.materials.filter_map(material => material.match_group))
  check_spelling(entered.quotes.map(quote => quote.supplier))

  material_units = units_by_name(entered.materials)
  for quote in entered.quotes {
    check_delivery_discounts(quote)
    for offer in quote.offers {
      if fault_in(offer, material_units) is some(fault) {
        fail Mistake { message: "{quote.supplier}, {offer.pack} of {offer.material}: {fault}" }
      }
    }
  }

  entered
}

// Adds a line number to the error, unless it has its own.
fn locate(e: json.Error, text: Str) -> Text {
  if e.offset is some(at) and not e.path.is_empty() and not "{e.reason}".starts_with("line ") {
    "line {scan.position(text, at).line}: {e}"
  } else {
    "{e}"
  }
}

// Names are compared exactly, so a stray capital or space would quietly split a match group.
fn check_spelling(names: [Text]) {
  var spellings = Map<Text, Text>()
  for name in names {
    first = spellings.get_or_insert(as_read(name), name)
    if first != name {
      fail Mistake { message: "\"{visible(first)}\" is also spelled \"{visible(name)}\"" }
    }
  }
}

// What's left of a name without its case, its spacing and its invisible characters. A space between
// two digits stays, since "Plot 1 12" isn't "Plot 11 2".
fn as_read(name: Str) -> Text {
  seen = unicode.split_where(name, c => unicode.is_default_ignorable(c)).join("")
  var joined = "", ends_in_digit = false
  for word in unicode.words(seen) {
    chars = word.char_list()
    if ends_in_digit and chars.first() is some(first) and unicode.is_digit(first) {
      joined.add(" ")
    }

    joined.add(word)
    ends_in_digit = chars.last() is some(last) and unicode.is_digit(last)
  }

  unicode.name_key(joined)
}

// Spells out the characters that a reader couldn't see, or tell from a plain space.
fn visible(name: Str) -> Text {
  var text = ""
  for c in name.chars {
    if unicode.is_default_ignorable(c) or (c.is_space() and c != ' ') {
      text.add("<U+{Int(c).hex(4).upper_ascii()}>")
    } else {
      text.push_char(c)
    }
  }

  text
}

fn units_by_name(materials: [Material]) -> Map<Text, Unit> {
  var found = Map<Text, Unit>()
  for material in materials {
    if found.has(material.name) { fail Mistake { message: "{material.name} is listed twice" } }
    found[material.name] = material.unit
  }

  found
}

fn check_delivery_discounts(quote: Quote) {
  var previous_charge = quote.delivery_charge
  for discount in quote.delivery_discounts.sorted_by(each => (each.at_least, each.charge)) {
    if discount.charge > previous_charge {
      at_least = discount.at_least.text().without_trailing_zeros()
      fail Mistake {
        message: "{quote.supplier}, delivery on {quote.delivery_date}: "
          + "the discount for at least {at_least} raises the charge",
      }
    }

    previous_charge = discount.charge
  }
}

fn fault_in(offer: Offer, material_units: Map<Text, Unit>) -> Text? {
  wanted = material_units.get(offer.material) else return "that material isn't listed"
  for unit in [offer.unit, offer.per else offer.unit] {
    if unit.dimension != wanted.dimension {
      return "{unit.name} can't be converted to {wanted.name}"
    }
  }

  var previous_price = offer.price
  for discount in offer.discounts.sorted_by(each => (each.at_least, each.price)) {
    if discount.price > previous_price {
      at_least = discount.at_least.text().without_trailing_zeros()
      return "the discount for at least {at_least} raises the price"
    }

    previous_price = discount.price
  }

  none
}
