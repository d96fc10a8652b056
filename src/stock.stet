// The seller's stock list.
import ./digits
import ./sheet { Row }

// The number that the seller calls out as she holds up a sari.
pub type SariNumber = Int

pub type Money = Decimal(2)

pub data Sari { number: SariNumber, name: Text, pieces: Size, price: Money }

// Returns the saris in order of their numbers.
pub fn parse(text: Str) -> List<Sari> {
  claim if succeeds { result.all_distinct(sari => sari.number) }

  var saris = List<Sari>(), numbers = Set<SariNumber>(), total: Money = 0
  for row in sheet.rows(text, ["number", "name", "pieces", "price"]) {
    sari = parse_sari(row)
    if not numbers.add(sari.number) { fail row.mistake("sari {sari.number} is listed twice") }

    // No order has more than one of each sari, so this leaves room for any order's total.
    total = total.checked_add(sari.price) else fail row.mistake("the price is too large")
    saris.push(sari)
  }

  saris.sorted_by(sari => sari.number)
}

fn parse_sari(row: Row) -> Sari {
  number = digits.whole_number(row.cell("number"))
    else fail row.mistake("the sari's number should be digits, such as 12")
  pieces = parse_pieces(row.cell("pieces"))
    else fail row.mistake("the pieces should be a count, such as 3")
  price = parse_price(row.cell("price"))
    else fail row.mistake("the price should be an amount, such as 1,850 or 1850.50")
  Sari { number, name: row.cell("name"), pieces, price }
}

fn parse_pieces(text: Str) -> Size? { Size.of(try digits.whole_number(text)) }

// Commas may mark thousands or lakhs. "18,50" is refused, since it may mean 18.50, and so is
// "4.500", which may mean 4,500.
fn parse_price(text: Str) -> Money? {
  amount = digits.western(text)
  (whole, fraction) = amount.cut('.')
  if not amount.bytes.all(byte => byte is '0'..='9' | ',' | '.') { return none }
  if whole.cut_last(',') is (higher, some(last_group)) {
    if last_group.size != 3 or not higher.split(',').all(group => 1 <= group.size <= 3) {
      return none
    }
  }

  if fraction is some(places) and (places.size > 2 or places.has(',')) { return none }
  Money.read(amount.replace(",", ""))
}

pub fn money_text(amount: Money) -> Text { amount.text().with_commas().trim_suffix(".00") }

pub fn number_list(numbers: [SariNumber]) -> Text { numbers.map(number => "{number}").join(", ") }
