// Works out a valued line's figures from its cells, including those that aren't printed.
part of valuation

// One line of the file, with the layout of its page.
data Printed { at: Int, chars: [Char], layout: read Layout }

fn Printed.cell(self, field: Field) -> Text { @layout.cell(@chars, field) }

fn Printed.problem(self, message: Str) -> Problem { Problem { at: @at, message } }

fn Printed.figure<T: Owned>(self, field: Field, parse: fn(Str) -> T?) -> T? {
  cell = @cell(field)
  if input.is_unstated(cell) { return none }
  figure = parse(cell) else fail @problem("can't read \"{cell}\" as the {field.name}")
  figure
}

fn Printed.quantity(self) -> Quantity? {
  cell = @cell(:quantity)
  if lots.is_printed_as_lot(cell, @cell(:unit)) { return none }
  quantity = figures.read_quantity(cell) else fail @problem("can't read \"{cell}\" as the quantity")
  quantity
}

// Returns the price times the quantity, plus tax, for a valuation that doesn't print that.
fn Printed.extended_price(self, tax: Amount) -> Usd? {
  price = try @figure(:price, figures.read_amount)
  count = figures.without_unit(@cell(:quantity))
  times: Usd = if count.is_empty() { 1 } else { try figures.read_amount(count) }
  product = price.mul(times, :half_up) else fail @problem("this line's cost is too large")
  (Amount.of(product) else fail @problem("this line's cost is too large")) + tax
}

fn Printed.tax(self) -> Amount { @figure(:tax, figures.read_amount) else 0 }

// What a line says was taken off for age. It may give an amount, a rate, both or neither.
data Taken { amount: Amount?, rate: Percent? }

// A column that's headed DEPR may hold either money or a percentage.
fn Printed.taken(self) -> Taken {
  is_money = not @cell(:deduction).ends_with("%")
  Taken {
    amount: if is_money { @figure(:deduction, figures.read_deduction) } else { none },
    rate: @figure(if is_money { :rate } else { :deduction }, figures.read_percent),
  }
}

fn Taken.is_nothing(self) -> Bool { (@amount else 0) == 0 and (@rate else 0) == 0 }

fn Taken.left_of(self, cost: Usd) -> Usd {
  if @amount is some(amount) { cost - amount } else { cost - figures.at_rate(cost, @rate else 0) }
}

// Returns the cost that leaves `value` once `rate` is taken off. A rate of 100% doesn't show it.
fn cost_before(value: Amount, rate: Percent) -> Usd {
  if rate == 100 { return value }
  value.mul_div(100_00, 100_00 - rate.units, :half_up) else panic("an amount is at most a billion")
}

// Allows for a price that was rounded to the cent before it was printed.
fn Printed.is_near(self, a: Usd, b: Usd) -> Bool {
  (a - b).abs() <= Usd.units(1 + (@quantity() else 1) / 2)
}

// Whether the line's tax is a part of `cost`, if its price shows that.
fn Printed.has_tax_in(self, cost: Usd) -> Bool? {
  extended = try (@extended_price(0) catch Problem(_) { none })
  with_tax = extended + @tax()
  nearer = if (cost - extended).abs() < (cost - with_tax).abs() { extended } else { with_tax }
  if @is_near(nearer, cost) { nearer == with_tax } else { none }
}

fn Printed.has_tax_after_cost(self) -> Bool {
  @layout.find(:cost) is some(cost_at) and @layout.find(:tax) is some(tax_at) and tax_at > cost_at
}

// A tax that follows a cost without it is added, unless the ACV shows that it wasn't allowed.
fn Printed.adds_tax_to(self, cost: Usd) -> Bool {
  if not @has_tax_after_cost() or @has_tax_in(cost) != false { return false }
  value = @figure(:value, figures.read_amount) else return true
  left = @taken().left_of(cost + @tax())
  (value - left).abs() <= 0.01
}

// Whether the line's tax isn't added to what was allowed, and may not be a part of that either.
fn Printed.may_lose_tax(self) -> Bool {
  cost = @figure(:cost, figures.read_amount) else return false
  if @layout.has(:value) or @tax() == 0 or @adds_tax_to(cost) { return false }
  if @has_tax_in(cost) is some(has_tax) { not has_tax } else { @has_tax_after_cost() }
}

// A dash or a blank there may mean that nothing was taken off, or that nothing was allowed.
fn Printed.omits_what_was_allowed(self) -> Bool {
  field: Field = if @layout.has(:value) { :value } else { :cost }
  @layout.has(field) and input.is_unstated(@cell(field))
}

fn Printed.line(self, room: Str, edit warnings: List<Problem>) -> Line {
  if @layout.splits_a_number(@chars) { fail @problem("a number here runs across two columns") }
  quantity = @quantity()
  description = @cell(:description)
  tax = @tax()
  printed_value = @figure(:value, figures.read_amount)
  taken = @taken()

  cost: Usd = if @figure(:cost, figures.read_amount) is some(printed) {
    if @adds_tax_to(printed) { printed + tax } else { printed }
  } else if printed_value is some(left) and taken.amount is some(deduction) {
    left + deduction
  } else if @extended_price(tax) is some(extended) {
    extended
  } else {
    cost_before(printed_value else fail @problem("this line has no amount"), taken.rate else 0)
  }

  value: Usd = printed_value else taken.left_of(cost)
  if not 0 <= value <= cost or tax > cost {
    fail @problem("this line's amounts don't fit together")
  }

  if taken.amount is some(deduction) and deduction != cost - value {
    warnings.push(
      @problem("the deduction says {dollars(deduction)}, but {dollars(cost - value)} was taken off")
    )
  }

  if value > 0 and @omits_what_was_allowed() {
    warnings.push(
      @problem("there's no figure for what was allowed here, so it's taken to be {dollars(value)}")
    )
  }

  Line {
    number: @cell(:number).trim_suffix("."),
    has_lot_word: lots.has_lot_word(description),
    description,
    quantity,
    cost: Amount.of(cost) else fail @problem("this line's cost is too large"),
    value,
    tax,
    room,
    category: input.stated_or_blank(@cell(:category)),
    age: @age(edit warnings),
    printed_rate: taken.rate,
  }
}

// An age that has no unit takes that of the expected life after it, or else that of its heading.
// "3/10 yrs" is 3 years into a life of 10.
fn Printed.age(self, edit warnings: List<Problem>) -> Age? {
  has_months = @layout.has(:months)
  cell = input.stated_or_blank(@cell(if has_months { :months } else { :age }))
  (before, life) = cell.cut('/')
  life_unit = (life else "").trim_start_chars(digits_and_point)
  if not life_unit.is_empty() and figures.read_age("{before}{life_unit}") is some(age) {
    return age
  }

  written = before.trim()
  is_months = has_months and figures.is_bare_number(written)
  (years, months) = if is_months { ("", written) } else { (written, "") }
  input.age_or_warning(years, months, @at, edit warnings)
}

const digits_and_point = ascii_set_where(c => c is '0'..='9' | '.' | ' ')
