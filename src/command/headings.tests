// Headings in the valuation that can be taken two ways.
import server/scenarios
import ./households { Household, Outcome, outcome, sofa_and_chairs }

with scenarios

test "a TOTAL that's what the deduction leaves doesn't lose it again" {
  valued = """
    LINE  DESCRIPTION    QTY     PRICE   DEPREC     TOTAL
       1  LEATHER SOFA     1  1,000.00   200.00    800.00
       2  OAK CHAIR        4    100.00    80.00    320.00

          TOTAL                          280.00  1,120.00
    """
  expect outcome(Household { claimed: sofa_and_chairs, valued }.run()) == Outcome {
    rows: """
      "Other age deduction","","1","","","LEATHER SOFA","","0.00","-200.00","200.00","",""
      "Other age deduction","","2","","","OAK CHAIR","","0.00","-80.00","80.00","",""
      Same price,1,1,Den,Leather sofa,LEATHER SOFA,1,1000.00,1000.00,0.00,likely,
      Same price,2,2,Den,Oak chair,OAK CHAIR,4,400.00,400.00,0.00,likely,
      Total,,,,,,,1400.00,1120.00,280.00,,
      """,
  }
}

test "a TOTAL that no other figure settles is the ACV, with a warning" {
  valued = """
    LINE  DESCRIPTION    QTY   DEPREC     TOTAL
       1  LEATHER SOFA     1   300.00    700.00
       2  OAK CHAIR        4     0.00    360.00
    """
  expect outcome(Household { claimed: sofa_and_chairs, valued }.run()) == Outcome {
    rows: """
      Lower price,2,2,Den,Oak chair,OAK CHAIR,4,400.00,360.00,40.00,likely,"Claimed at $100.00 each, valued at $90.00."
      "Other age deduction","","1","","","LEATHER SOFA","","0.00","-300.00","300.00","",""
      Same price,1,1,Den,Leather sofa,LEATHER SOFA,1,1000.00,1000.00,0.00,likely,
      Total,,,,,,,1400.00,1060.00,340.00,,
      """,
    warnings: [
      "valuation, line 1: TOTAL is taken for what's left after the deduction. Head it ACV if it is, or RCV if it's the cost before",
    ],
  }
}

test "a TOTAL that's the price times the quantity is the cost before the deduction" {
  valued = """
    LINE  DESCRIPTION    QTY     PRICE   DEP%     TOTAL
       1  LEATHER SOFA     1  1,000.00    25%  1,000.00
       2  OAK CHAIR        4    100.00    10%    400.00
    """
  expect outcome(Household { claimed: sofa_and_chairs, valued }.run()) == Outcome {
    rows: """
      "Other age deduction","","1","","","LEATHER SOFA","","0.00","-250.00","250.00","",""
      "Other age deduction","","2","","","OAK CHAIR","","0.00","-40.00","40.00","",""
      Same price,1,1,Den,Leather sofa,LEATHER SOFA,1,1000.00,1000.00,0.00,likely,
      Same price,2,2,Den,Oak chair,OAK CHAIR,4,400.00,400.00,0.00,likely,
      Total,,,,,,,1400.00,1110.00,290.00,,
      """,
  }
}
