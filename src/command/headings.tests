// The valuation's headings: those that can be taken two ways, and those of its pages and rooms.
import server/scenarios
import ./households { Household, Outcome, outcome, sofa_and_chairs }

with scenarios

test "a TOTAL that's what the deduction leaves doesn't lose it again" {
  valued = """
    LINE  DESCRIPTION    QTY     PRICE   DEPREC     TOTAL
       1  LEATHER SOFA     1  1,000.00   200.00    800.00
       2  OAK CHAIR        4    100.00    80.00    320.00

          TOTAL                          280.00  1,120.00
    """
  expect outcome(Household { claimed: sofa_and_chairs, valued }.run()) == Outcome {
    rows: """
      "Other age deduction","","1","","","LEATHER SOFA","","0.00","-200.00","200.00","",""
      "Other age deduction","","2","","","OAK CHAIR","","0.00","-80.00","80.00","",""
      Same price,1,1,Den,Leather sofa,LEATHER SOFA,1,1000.00,1000.00,0.00,likely,
      Same price,2,2,Den,Oak chair,OAK CHAIR,4,400.00,400.00,0.00,likely,
      Total,,,,,,,1400.00,1120.00,280.00,,
      """,
  }
}

test "a TOTAL that no other figure settles is the ACV, with a warning" {
  valued = """
    LINE  DESCRIPTION    QTY   DEPREC     TOTAL
       1  LEATHER SOFA     1   300.00    700.00
       2  OAK CHAIR        4     0.00    360.00
    """
  expect outcome(Household { claimed: sofa_and_chairs, valued }.run()) == Outcome {
    rows: """
      Lower price,2,2,Den,Oak chair,OAK CHAIR,4,400.00,360.00,40.00,likely,"Claimed at $100.00 each, valued at $90.00."
      "Other age deduction","","1","","","LEATHER SOFA","","0.00","-300.00","300.00","",""
      Same price,1,1,Den,Leather sofa,LEATHER SOFA,1,1000.00,1000.00,0.00,likely,
      Total,,,,,,,1400.00,1060.00,340.00,,
      """,
    warnings: [
      "valuation, line 1: TOTAL is taken for what's left after the deduction. Head it ACV if it is, or RCV if it's the cost before",
    ],
  }
}

test "a TOTAL that's the price times the quantity is the cost before the deduction" {
  valued = """
    LINE  DESCRIPTION    QTY     PRICE   DEP%     TOTAL
       1  LEATHER SOFA     1  1,000.00    25%  1,000.00
       2  OAK CHAIR        4    100.00    10%    400.00
    """
  expect outcome(Household { claimed: sofa_and_chairs, valued }.run()) == Outcome {
    rows: """
      "Other age deduction","","1","","","LEATHER SOFA","","0.00","-250.00","250.00","",""
      "Other age deduction","","2","","","OAK CHAIR","","0.00","-40.00","40.00","",""
      Same price,1,1,Den,Leather sofa,LEATHER SOFA,1,1000.00,1000.00,0.00,likely,
      Same price,2,2,Den,Oak chair,OAK CHAIR,4,400.00,400.00,0.00,likely,
      Total,,,,,,,1400.00,1110.00,290.00,,
      """,
  }
}

test "a page's header, its footer and a room's heading are no part of any line" {
  claimed = """
    Item #,Room,Description,Qty,Price
    1,Den,Leather sofa,1,900
    2,Den,Floor mirror,1,120
    3,Hall,Wool coat,2,80
    """
  valued = """
    ACME MUTUAL
    LINE  DESCRIPTION        QTY       RCV
    ROOM: DEN
       1  SOFA                 1    900.00
          LEATHER
                               Page 1 of 2
    \u{c}ACME MUTUAL
    LINE  DESCRIPTION        QTY       RCV
    ROOM: HALL
       2  MIRROR FLOOR         1    120.00
       3  COAT WOOL            2    150.00

          TOTAL                   1,170.00
    """
  expect outcome(Household { claimed, valued }.run()) == Outcome {
    rows: """
      Lower price,3,3,Hall,Wool coat,COAT WOOL,2,160.00,150.00,10.00,likely,"Claimed at $80.00 each, valued at $75.00."
      Same price,1,1,Den,Leather sofa,SOFA LEATHER,1,900.00,900.00,0.00,likely,
      Same price,2,2,Den,Floor mirror,MIRROR FLOOR,1,120.00,120.00,0.00,likely,Moved to HALL.
      Total,,,,,,,1180.00,1170.00,10.00,,
      """,
  }
}

test "a tax is added to a TOTAL that RATE, as the price of one, shows to lack it" {
  claimed = """
    Item #,Description,Qty,Price
    1,Oak chair,4,100
    2,Wool rug,1,90
    """
  valued = """
    LINE  DESCRIPTION  QTY    RATE     TOTAL    TAX
       1  OAK CHAIR      4   80.00    320.00  25.60
       2  WOOL RUG       1   90.00     90.00   7.20
    """
  expect outcome(Household { claimed, valued }.run()) == Outcome {
    rows: """
      Lower price,1,1,,Oak chair,OAK CHAIR,4,400.00,345.60,54.40,likely,"Claimed at $100.00 each, valued at $86.40. The line includes $25.60 of tax."
      "Higher price","2","2","","Wool rug","WOOL RUG","1","90.00","97.20","-7.20","likely","Claimed at $90.00 each, valued at $97.20. The line includes $7.20 of tax."
      Total,,,,,,,490.00,442.80,47.20,,
      """,
    warnings: [
      "valuation, line 1: RATE is taken for the price of one. Head it PRICE if it is, or DEP% if it's a percentage",
    ],
  }
}
