// Returns each row's cells, in the order of their columns, with bars between them.
fn cut_table(lines: [Str]) -> List<Text> {
  header = Header.read(printed_chars(lines[0])) else panic("the first line is a header")
  rows = lines[1..].map(line => printed_chars(line))
  layout = header.layout(rows)
  rows.map(row => layout.columns.map(column => layout.cell(row, column.field)).join("|"))
}

test "text may run past its heading, and numbers begin before theirs" {
  expect cut_table([
    "LINE # DESCRIPTION          QTY UNIT PRICE  DEP %       ACV",
    "    12 CAFÉ TABLE 30   1,200 EA       2.00    10%  2,160.00",
    "    13 RUG                 1 EA      80.00",
  ]) == ["12|CAFÉ TABLE 30|1,200 EA|2.00|10%|2,160.00", "13|RUG|1 EA|80.00||"]
}

test "columns that touch part where the heading begins" {
  expect cut_table(["NO ROOM  DESCRIPTION  ACV PAYABLE", "1  KITCHEBLENDER      1,234.00"])
    == ["1|KITCHE|BLENDER|1,234.00"]
}

test "tabs and form feeds take the room that they would on paper" {
  expect cut_table(["\u{c}NO      DESCRIPTION     ACV", "1\tRUG\t\t5.00"]) == ["1|RUG|5.00"]
}

test "an edge inside a number is noticed" {
  header = Header.read(printed_chars("NO DESCRIPTION QTY   ACV")) else panic("that's a header")
  row = printed_chars("1  SCREW SZ 101200  9.00")
  expect header.layout([row]).splits_a_number(row)
}

test "prose isn't a header" {
  expect Header.read(printed_chars(each("", "Description of loss: fire", "LINE QTY ACV"))) is none
}
