// Works out from a valuation's figures what a heading means, where insurers use it in two ways.
part of valuation

// The valued rows of all the pages that have one header. `at` is where that's first printed.
data Table { at: Int, layout: Layout, rows: List<List<Char>> }

// What a line's other figures show of the amount that it has in some column.
type Sign =
  | before   // It's the cost before the deduction.
  | after    // It's what's left after that.
  | either   // It could be both.
  | neither  // The figures don't add up.
  | moot     // Nothing was taken off.

table sign_of(fits_before: Bool, fits_after: Bool) -> Sign {
  true  | false => :before
  false | true  => :after
  true  | true  => :either
  false | false => :neither
}

// Returns the sign for `total`, on a line that's known to cost `cost`. The tax may or may not be a
// part of that total, and of what the rate is applied to.
fn Printed.sign_beside(self, cost: Usd, total: Usd) -> Sign {
  (tax, taken) = (@tax(), @taken())
  costs = [cost, cost + tax]
  left = [taken.left_of(cost), taken.left_of(cost) + tax, taken.left_of(cost + tax)]
  fits_before = costs.any(each => @is_near(each, total))
  if taken.is_nothing() and fits_before { return :moot }
  sign_of(fits_before, left.any(each => @is_near(each, total)))
}

// Returns the sign for the amount that this line's layout takes for its ACV.
fn Printed.sign(self) -> Sign? {
  total: Usd = try @figure(:value, figures.read_amount)
  printed_cost: Usd? = @figure(:cost, figures.read_amount)
  if (printed_cost else @extended_price(0)) is some(cost) { return @sign_beside(cost, total) }

  taken = @taken()
  if taken.is_nothing() { return :moot }
  (deduction, rate) = (Usd(taken.amount else 0), taken.rate else 0)
  if deduction == 0 or rate == 0 { return sign_of(deduction <= total, rate < 100 or total == 0) }

  tax = @tax()
  fits = [total, total + deduction].map(cost => {
    [cost, cost - tax].any(each => (figures.at_rate(each, rate) - deduction).abs() <= 0.01)
  })

  sign_of(fits[0], fits[1])
}

// Whether the line's RCV, or else its ACV, comes from what its layout takes for its price.
fn Printed.bears_out_price(self) -> Bool? {
  extended = try @extended_price(0)
  total = try (@figure(:cost, figures.read_amount) else @figure(:value, figures.read_amount))
  if extended == 0 { none } else { @sign_beside(extended, total) != :neither }
}

// Returns what each line shows if the column at `at` is read as `field`. A line that can't be read
// so shows nothing.
fn Table.trying<T: Owned>(
  self,
  at: Size,
  field: Field,
  shows: fn(Printed) -> T? fails Problem,
) -> List<T> {
  columns = @layout.read_as(at, field)
  @rows.filter_map(chars => {
    shows(Printed { at: 0, chars, layout: columns }) catch Problem(_) { none }
  })
}

fn Table.signs(self, at: Size) -> List<Sign> { @trying(at, :value, line => line.sign()) }

// Whether some lines show `sign` and none the opposite. One line may fit by chance, so they also
// have to outnumber those whose figures don't add up.
fn settles(signs: [Sign], sign: Sign) -> Bool {
  signs.all(each => each == sign or each is not :before | :after)
    and signs.count(each => each == sign) > signs.count(each => each == :neither)
}

fn is_moot(signs: [Sign]) -> Bool { signs.all(sign => sign == :moot) }

// Returns the last column of costs that stands to the right of the deduction or its rate, with no
// ACV beside it, and whose heading `is_named`.
fn Table.cost_after_deduction(self, is_named: fn(Str) -> Bool) -> Size? {
  if @layout.has(:value) { return none }
  first = try @layout.columns.find_where(column => column.field is :deduction | :rate)
  at = try @layout.columns.find_last_where(column => {
    column.field == :cost and is_named(input.heading_key(column.heading))
  })

  if at > first { at } else { none }
}

fn Table.closing_total(self) -> Size? { @cost_after_deduction(key => key == "total") }

// A TOTAL after the deduction is the ACV, unless the figures show that it's the cost.
fn settle_total(edit tables: [Table], edit warnings: List<Problem>) {
  first_at = tables.first_where(each => each.closing_total() is not none)?.at else return
  signs = tables.flat_map(each => {
    at = each.closing_total() else return List<Sign>()
    each.signs(at)
  })

  if settles(signs, :before) { return }
  for edit each in tables {
    if each.closing_total() is some(at) { each.layout = each.layout.read_as(at, :value) }
  }

  if settles(signs, :after) or is_moot(signs) { return }
  warnings.push(Problem {
    at: first_at,
    message: "TOTAL is taken for what's left after the deduction. Head it ACV if it is, or RCV if it's the cost before",
  })
}

// Any other heading for the cost is believed, but not in silence if the deduction may be off
// already.
fn Table.doubt_of_cost(self) -> Problem? {
  if @layout.has(:value) or @closing_total() is not none { return none }
  at = try @layout.find(:cost)
  signs = @signs(at)
  is_total =
    @cost_after_deduction(key => input.mentions_total(key) and not key.contains("rcv")) is not none
  is_open = is_total and not settles(signs, :before) and not is_moot(signs)
  if not is_open and not signs.has(Sign.after) { return none }
  Problem {
    at: @at,
    message: "{@layout.columns[at].heading} is taken for the cost before the deduction. Head it ACV if it's what's left after",
  }
}

// Returns the column that's headed RATE, if nothing else gives the price and it has no % in it.
fn Table.bare_rate(self) -> Size? {
  at = try @layout.columns.find_where(column => {
    column.field == :rate and input.heading_key(column.heading).starts_with("rate")
  })

  has_percent = @rows.any(chars => @layout.cell_at(chars, at).ends_with("%"))
  if has_percent or @layout.has(:price) { none } else { at }
}

// RATE is the price of one if most lines bear that out, and otherwise a percentage.
fn settle_rate(edit tables: [Table], edit warnings: List<Problem>) {
  var first_at: Int? = none, fits = List<Bool>(), looks_like_money = false
  for each in tables {
    at = each.bare_rate() else continue
    first_at = first_at else each.at
    fits += each.trying(at, :price, line => line.bears_out_price())
    if each.rows.any(chars => has_money(each.layout.cell_at(chars, at))) { looks_like_money = true }
  }

  is_price = 2 * fits.count(fit => fit) > fits.size
  if is_price {
    for edit each in tables {
      if each.bare_rate() is some(at) { each.layout = each.layout.read_as(at, :price) }
    }

    warnings.push(Problem {
      at: first_at,
      message: "RATE is taken for the price of one. Head it PRICE if it is, or DEP% if it's a percentage",
    })
  } else if looks_like_money or fits.has(true) {
    warnings.push(Problem {
      at: first_at,
      message: "RATE is taken for the deduction's percentage. Head it DEP% if it is, or PRICE if it's the price of one",
    })
  }
}

fn Table.doubt_of_tax(self) -> Problem? {
  at = try @layout.find(:cost)
  if not @trying(at, :cost, line => some(line.may_lose_tax())).has(true) { return none }
  Problem {
    at: @at,
    message: "{@layout.columns[at].heading} is taken to include the tax. If it doesn't, more was allowed than the sheet says",
  }
}

// Changes the tables' layouts to what their figures show, and then warns of what's still in doubt.
// A doubt gets one warning, however many pages it's on.
fn settle_meanings(edit tables: [Table], edit warnings: List<Problem>) {
  // RATE comes first, since TOTAL's meaning depends on what it stands after.
  settle_rate(edit tables, edit warnings)
  settle_total(edit tables, edit warnings)

  warnings.extend(tables.filter_map(each => each.doubt_of_cost()).first_items(1))
  warnings.extend(tables.filter_map(each => each.doubt_of_tax()).first_items(1))
}
