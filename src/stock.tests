import ./sheet { Mistake }

const heading = "number,name,pieces,price\n"

test "saris are read in either script, and sorted by number" {
  expect parse("{heading}12,Katan,1,\"6,500\"\n,,,\n ৩ ,সিল্ক,০,৩২০০.৫০\n") == [
    Sari { number: 3, name: "সিল্ক", pieces: 0, price: 3200.50 },
    Sari { number: 12, name: "Katan", pieces: 1, price: 6500 },
  ]
}

test "a spreadsheet's headings, separator and extra columns are accepted" {
  expect parse("\u{feff}Price; Number ;Shelf;PIECES;Name\r\n900;4;B;2;Batik\r\n")
    == [Sari { number: 4, name: "Batik", pieces: 2, price: 900 }]
}

test "a number can't be listed twice, even in another script" {
  expect parse("{heading}12,Katan,1,10\n১২,Silk,1,10\n") fails Mistake {
    line: 3,
    message: "sari 12 is listed twice",
  }
}

test "a bad row is refused with its line" {
  row = each("A1,Silk,1,10", "1,Silk,-1,10", "1,Silk,,10", "1,Silk,1,", "1,Silk,1", "1,\"Silk,1,10")
  expect parse("{heading}2,Katan,1,10\n{row}\n") fails Mistake { line: 3, .. }
}

test "prices that can't be added up are refused" {
  expect parse("{heading}1,A,1,90000000000000000\n2,B,1,90000000000000000\n") fails Mistake {
    line: 3,
    message: "the price is too large",
  }
}

expect parse("number,name,price\n") fails Mistake {
  line: 1,
  message: "the first row needs a column called \"pieces\"",
}

expect parse("") fails Mistake { line: 1, .. }

test parse_price {
  "1,25,000" => 125000
  "1,850.5"  => 1850.50
  "18,50"    => none
  "1.8,5"    => none
  "1.850,00" => none
  "4.500"    => none
  "1.855"    => none
  "-5"       => none
}

test "a price is read as it's printed, and refused if its marks have slipped" (hundreds: u16) {
  amount = Money.read("{(Int(hundreds) + 10) * 100}") else panic("it's a whole number")
  printed = money_text(amount)
  expect parse_price(printed) == amount

  slipped = each(printed.replace(",", "."), printed.replace(",", ",,"), ",{printed}", "{printed}e1")
  expect parse_price(slipped) is none
}

test money_text {
  6500    => "6,500"
  1850.50 => "1,850.50"
  0       => "0"
}
