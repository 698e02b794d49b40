// Reads dishes from text that was copied from a restaurant's site or a spreadsheet.
import unicode
import ../../share/money { Money }

// The price is none if the line doesn't end in one, and is then left for the coordinator to type.
pub data PastedDish { name: Text, price: Money? }

pub fn dishes_in(text: Str) -> List<PastedDish> {
  text.lines().filter(line => not line.is_blank()).map(line => dish_in(line))
}

fn dish_in(line: Str) -> PastedDish {
  spaced = line.replace("\t", " ")
  whole = unicode.trim(spaced)
  if whole.cut_last(' ') is (name, some(last_word)) and price_in(last_word) is some(price) {
    return PastedDish { name: without_leader(name), price }
  }

  PastedDish { name: whole, price: none }
}

fn price_in(word: Str) -> Money? {
  number = word.replace("$", "").replace("€", "").replace("£", "").replace(",", ".")

  // In "1,250" or "1.250" the mark is more likely for thousands than for cents.
  if number.cut('.') is (_, some(cents)) and cents.size > 2 { return none }
  Money.read(number)
}

// Removes the dots or the dash that lead from a name to its price.
fn without_leader(name: Str) -> Text {
  var rest = name
  while [" ", ".", ",", ":", "-", "–", "—", "…", "$"].first_where(it => rest.ends_with(it))
      is some(mark) {
    rest = rest.first_bytes(rest.size - mark.size)
  }

  rest
}

test "a price is read from the end of each line" {
  line = each("Pad thai 12.50", "Pad thai\t$12.5", " Pad thai – 12,50€", "Pad thai ..... $ 12.50")
  expect dishes_in("\n{line}\n \n") == [PastedDish { name: "Pad thai", price: 12.50 }]
}

test "a price in the thousands isn't taken for dollars and cents" {
  line = each("Party tray 1,250", "Party tray 1.200", "Party tray $1,250.00")
  expect dishes_in(line) == [PastedDish { name: line, price: none }]
}

expect dishes_in("Chicken 65 curry") == [PastedDish { name: "Chicken 65 curry", price: none }]
