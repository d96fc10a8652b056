// Printing orders, and the box that shows one.
import io
import ./sale { Sale }
import ./samples { sale_from, sale_of }
import ./screens {
  Screen, disk_with_folder, down, enter, escape, lines_after, page_down, page_up, right,
  sample_after, up,
}

with Fs, Disk, FileInfo, FileControl = disk_with_folder()

test "p prints a bundle, and shows the summary" {
  lines = lines_after(sale_of(["Rina,5 nibo"]), [right, enter, "p"])
  expect lines.has("Total 2,100 1 piece")
    and lines.any(line => line.starts_with("Printed to orders/rina-"))
  [name] = io.list_names("sale/orders") else panic("there should be one file")
  expect io.read_text("sale/orders/{name}")
    == "Order for Rina\n\nNo. 5  2,100  Yellow Monipuri\nTotal  2,100  1 piece\n"
}

test "P prints every order in one file" {
  expect sample_after([right, "P"]).has("Printed to orders/all.txt")
  expect io.read_text("sale/orders/all.txt").count("Order for ") == 5
  expect not sample_after([right, "P", down]).has("Printed to orders/all.txt")
}

test "it says so if an order can't be written" {
  Fs.free_bytes = 0
  lines = sample_after([right, "p"])
  expect lines.any(line => line.starts_with("Not printed: "))
    and not lines.any(line => line.contains("Order for"))
}

// Rina claims the whole stock.
fn long_order(saris: Int) -> Sale {
  var stock_file = "number,name,pieces,price\n", claims = "name,comment\n"
  for number in 1..=saris {
    stock_file.add("{number},Silk,1,1000\n")
    claims.add("Rina,{number} nibo\n")
  }

  sale_from(stock_file, claims)
}

fn order_after(keys: [Str]) -> Text { lines_after(long_order(40), [right, "p"] + keys).join("\n") }

test "the arrows lead to a long order's total, and back" {
  expect not order_after([]).contains("Total 40,000")
  expect order_after([down.repeat(50)]).contains("Total 40,000 40 pieces")
  expect not order_after([down.repeat(50)]).contains("Order for Rina")
  expect order_after([down.repeat(50), up.repeat(50)]).contains("Order for Rina")
}

type OrderLength = Int where 1 <= it <= 40
type ScreenHeight = Int where 10 <= it <= 30

test "either pair of keys shows every line of an order, and leads back" (
  saris: OrderLength,
  rows: ScreenHeight,
) {
  set_time_limit(120s)
  (forward, back) = each((down, up), (page_down, page_up))
  var screen = Screen.new(long_order(saris), size: (80, rows))
  screen.session.send_keys(right + "p")
  var seen = screen.render().text()
  summary = screen.state.printed else panic("it has been printed")
  for _ in summary.lines() {
    screen.session.send_keys(forward)
    seen.add(screen.render().text())
  }

  for line in summary.lines() { expect seen.contains(line) }

  screen.session.send_keys(back.repeat(summary.lines().size))
  expect screen.render().text().contains("Order for Rina")
  screen.press([if saris % 2 == 0 { enter } else { escape }])
  expect screen.state.printed is none and screen.state.here.page is :buyers
}
