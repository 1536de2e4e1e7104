// A line that repeats an item's words doesn't pass that item over.
import server/scenarios
import ./households { Household, outcome }

with scenarios

test "halved prices don't swap two items whose lines repeat their words" {
  claimed = "1,Hardcover books,40,24\n2,Paperback books,40,12"
  valued = """
    101   HARDCOVER BOOKS          40     480.00
    102   PAPERBACK BOOKS          40     240.00
    """
  expect outcome(Household.of_rows(claimed, valued).run()).rows == """
    Lower price,1,101,,Hardcover books,HARDCOVER BOOKS,40,960.00,480.00,480.00,likely,"Claimed at $24.00 each, valued at $12.00."
    Lower price,2,102,,Paperback books,PAPERBACK BOOKS,40,480.00,240.00,240.00,likely,"Claimed at $12.00 each, valued at $6.00."
    Total,,,,,,,1440.00,720.00,720.00,,
    """
}

test "a marked-down item isn't called missing when a line repeats its words" {
  claimed = "1,Samsung 65 inch TV,1,1200\n2,Samsung 43 inch TV,1,500"
  valued = """
    101   SAMSUNG 65 INCH TV        1     500.00
    """
  expect outcome(Household.of_rows(claimed, valued).run()).rows == """
    Missing,2,,,Samsung 43 inch TV,,1,500.00,0.00,500.00,,
    Lower price,1,101,,Samsung 65 inch TV,SAMSUNG 65 INCH TV,1,1200.00,500.00,700.00,likely,"Claimed at $1,200.00 each, valued at $500.00."
    Total,,,,,,,1700.00,500.00,1200.00,,
    """
}

test "a line repeats an item in any order, and in the singular" {
  claimed = "1,Hardcover books,120,25\n2,Paperbacks,200,12"
  valued = """
    101   BOOK HARDCOVER          120    1440.00
    102   BOOK PAPERBACK          150     900.00
    """
  expect outcome(Household.of_rows(claimed, valued).run()).rows == """
    Reduced count,2,,,Paperbacks,,50,600.00,0.00,600.00,,"Claimed 200, valued 150 on line 102."
    Lower price,1,101,,Hardcover books,BOOK HARDCOVER,120,3000.00,1440.00,1560.00,likely,"Claimed at $25.00 each, valued at $12.00."
    Lower price,2,102,,Paperbacks,BOOK PAPERBACK,150,1800.00,900.00,900.00,likely,"Claimed at $12.00 each, valued at $6.00."
    Total,,,,,,,5400.00,2340.00,3060.00,,
    """
}

test "two items that a line repeats are a question" {
  claimed = "1,Samsung 65 inch TV,1,1200\n2,Samsung 65 inch TV,1,1200\n3,Samsung 43 inch TV,1,500"
  valued = """
    101   SAMSUNG 65 INCH TV        1     500.00
    """
  expect outcome(Household.of_rows(claimed, valued).run()).rows == """
    Missing,3,,,Samsung 43 inch TV,,1,500.00,0.00,500.00,,
    Question,1,,,Samsung 65 inch TV,,1,1200.00,0.00,1200.00,,Question 1: is this line 101?
    Question,2,,,Samsung 65 inch TV,,1,1200.00,0.00,1200.00,,Question 1: is this line 101?
    "Question","","101","","","SAMSUNG 65 INCH TV","1","0.00","500.00","-500.00","","Question 1: is this item 1 or 2?"
    Total,,,,,,,2900.00,500.00,2400.00,,
    """
}

test "a pairing that was ruled out comes before repeated words" {
  claimed = "1,Samsung 65 inch TV,1,1200\n2,Samsung 43 inch TV,1,500"
  valued = """
    101   SAMSUNG 65 INCH TV        1     500.00
    """
  expect outcome(Household.of_rows(claimed, valued, "1,101,0").run()).rows == """
    Missing,1,,,Samsung 65 inch TV,,1,1200.00,0.00,1200.00,,
    Same price,2,101,,Samsung 43 inch TV,SAMSUNG 65 INCH TV,1,500.00,500.00,0.00,check,
    Total,,,,,,,1700.00,500.00,1200.00,,
    """
}

test "an item with more words still competes for a line on price" {
  claimed = "1,Desk lamp,1,20\n2,Brass desk lamp,1,300"
  valued = """
    101   DESK LAMP                 1     300.00
    """
  expect outcome(Household.of_rows(claimed, valued).run()).rows == """
    Missing,1,,,Desk lamp,,1,20.00,0.00,20.00,,
    Same price,2,101,,Brass desk lamp,DESK LAMP,1,300.00,300.00,0.00,likely,
    Total,,,,,,,320.00,300.00,20.00,,
    """
}

test "a line with more words still competes for an item on price" {
  claimed = "1,Dining chairs,6,100\n2,Kitchen chairs,4,40"
  valued = """
    101   CHAIR DINING OAK          6     600.00
    102   CHAIR DINING              4     160.00
    """
  expect outcome(Household.of_rows(claimed, valued).run()).rows == """
    Same price,1,101,,Dining chairs,CHAIR DINING OAK,6,600.00,600.00,0.00,likely,
    Same price,2,102,,Kitchen chairs,CHAIR DINING,4,160.00,160.00,0.00,likely,
    Total,,,,,,,760.00,760.00,0.00,,
    """
}

test "a line on which we confirmed another item doesn't draw the item that it repeats" {
  claimed = "1,Samsung 65 inch TV,1,1200\n2,Samsung 43 inch TV,1,500"
  valued = """
    101   SAMSUNG 65 INCH TV        2    1000.00
    102   SAMSUNG TV                1    1200.00
    """
  text = outcome(Household.of_rows(claimed, valued, "2,101,1").run()).rows
  expect text.contains("\nSame price,1,102,")
    and text.contains("\"Valued but not claimed\",\"\",\"101\"")
}
