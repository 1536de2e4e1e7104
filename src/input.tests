test "UTF-8 and Excel's Windows encoding are both read" {
  expect decode("\u{feff}Zoë’s") == "Zoë’s"
  expect decode(['Z', 'o', 0xeb, 0x92, 's']) == "Zoë’s"
}

test "no letter or mark of Excel's Windows encoding is lost" {
  expect decode([0x9c, 'u', 'v', 'r', 'e', 0x95, 0x8a]) == "œuvre•Š"
}

test "each byte above ASCII that Windows defines is a character of its own that can be printed" {
  defined = List
    .filled_by(128, at => u8(128 + at))
    .filter(byte => { byte is not 0x81 | 0x8d | 0x8f | 0x90 | 0x9d })

  chars = decode(defined).char_list()
  expect Set.of(chars).size == defined.size and not chars.any(c => 0x80 <= Int(c) <= 0x9f)
}

test "a workbook or a PDF is refused" {
  expect decode(each("PK\u{3}\u{4}\u{0}", "%PDF-1.7")) fails Problem { .. }
}

expect tidy(" oak\n table\u{1b}[2J ") == "oak table [2J"
expect heading_key(" Age (Years)") == "age years" and heading_key("Item#") == "item no"
expect number_key("'007") == "7"
expect number_key("0040.") == "40" and number_key("000") == "0" and number_key("K7") == "k7"

test "rows are numbered as a spreadsheet shows them" {
  rows = csv_rows("a;b\n;\n\"two\nlines\";55\" TV\nlast\n")
  expect rows.map(row => row.number) == [1, 3, 4]
  expect rows[1].cell(0) == "two lines" and rows[1].cell(1) == "55\" TV"
  expect rows[2].cell(1) == "" and rows[2].cell(none) == ""
}

expect csv_rows("a,b\n\"open,1\n") fails Problem { .. }

test "a printed total covers the latest rows" {
  var total = RunningTotal.new()
  for amount in [10, 20, 40] { total.add(Usd(amount)) }
  expect total.explains(70) and total.explains(60)
  expect not total.explains(70.01) and not total.explains(50)
}
