test "nothing in a file's cells changes its separator" {
  separator = each(",", ";", "\t", "|")
  other = each(",", ";", "\t", "|")
  cell = each("{other}\n{other}a", "a{other}b\n".repeat(9), "{other}\"\n\"{other}")
  heading = each(
    "name{separator}comment",
    "\nname{separator}comment\r",
    "\u{feff}\"name\"{separator}\"comment\"",
  )
  row = "Mita{separator}\"{cell.replace("\"", "\"\"")}\"\n"
  count = each(0, 1, 2, 25)

  found = rows("{heading}\n{row.repeat(count)}", ["name"])
  expect found.size == count and found.all(each => each.original("comment") == cell[..])
}

expect rows("name;\"shelf\nor box\"\nSilk;2\n", ["name"])[0].cell("name") == "Silk"
