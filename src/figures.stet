// Money, counts and ages, as people and insurers write them.

pub type Usd = Decimal(2)
pub type Years = Decimal(2)
type Months = Decimal(2)
pub type Percent = Decimal(2)

// These ranges are far beyond any household's, and keep sums and products from overflowing.
pub const max_quantity = 1_000_000_000
pub type Quantity = Int where 0 <= it <= max_quantity
pub type Amount = Usd where 0 <= it <= 1_000_000_000
pub type Age = Years where 0 <= it <= 1_000_000

pub fn is_bare_number(text: Str) -> Bool {
  text.bytes.all(byte => byte.is_digit() or byte is ',' | '.')
}

// Returns a number without its thousands separators. A comma anywhere else may be a decimal comma,
// and dropping that would turn 12,50 into 1250, so it's refused.
fn plain_number(text: Str) -> Text? {
  if not is_bare_number(text) { return none }
  (whole, fraction) = text.cut('.')
  if fraction is some(digits) and digits.has(',') { return none }

  groups = whole.split(',').list()
  if groups.size > 1 {
    if not 1 <= groups[0].size <= 3 or groups[1..].any(group => group.size != 3) { return none }
  }

  text.replace(",", "")
}

// Splits "12 EA" into "12" and "ea".
fn number_and_unit(text: Str) -> (Text, Text)? {
  end = text.bytes.find_where(byte => not (byte.is_digit() or byte is ',' | '.')) else text.size
  unit = text[end..].trim().trim_suffix(".").lower_ascii()
  if not unit.bytes.all(byte => byte.is_letter()) { return none }
  (try plain_number(text[..end]), unit)
}

// Reads an amount such as "$1,234.50". A fraction of a cent is refused, and never rounded.
pub fn read_amount(text: Str) -> Amount? {
  number = try plain_number(text.trim_prefix("$").trim_prefix("£").trim_prefix("€").trim())
  Amount.of(try Usd.read(number))
}

// Insurers print a deduction as 12.50, -12.50, (12.50) or <12.50>, and all mean the same.
pub fn read_deduction(text: Str) -> Amount? {
  for (before, after) in [("(", ")"), ("<", ">"), ("-", ""), ("", "-")] {
    if text.strip_prefix(before) is some(rest) and rest.strip_suffix(after) is some(inner) {
      return read_amount(inner.trim())
    }
  }

  read_amount(text)
}

pub fn has_digit(text: Str) -> Bool { text.bytes.any(byte => byte.is_digit()) }

// Whether there's a currency sign beside a figure, or a figure with a decimal point.
pub fn has_money(text: Str) -> Bool {
  (has_digit(text) and ["$", "£", "€"].any(sign => text.contains(sign)))
    or text.words().any(word => word.trim_suffix(".").has('.') and read_deduction(word) is not none)
}

const letters_and_space = ascii_set_where(c => c is 'a'..='z' | 'A'..='Z' | ' ')

// Returns the "12.5" of "12.5 SF".
pub fn without_unit(quantity: Str) -> Str { quantity.trim_chars(letters_and_space) }

// Reads a whole count, such as "12", "12.00 EA" or "3 pairs".
pub fn read_quantity(text: Str) -> Quantity? {
  (number, _) = try number_and_unit(text)
  (whole, fraction) = number.cut('.')
  if fraction is some(digits) and digits.bytes.any(digit => digit != '0') { return none }
  Quantity.of(try whole.to_int())
}

// Returns the word in a count such as "2 dozen" or "1O", unless it can't change what's meant.
pub fn doubtful_word(count: Str) -> Text? {
  if read_quantity(count) is none { return none }
  (_, word) = try number_and_unit(count)
  is_plain = word is "" | "eaches" | "boxes" | "box"
    or word.trim_suffix("s") is "each" | "ea" | "item" | "unit" | "piece" | "pc"
    or word.trim_suffix("s") is "pair" | "pr" | "set" | "pack"
  if is_plain { none } else { word }
}

// Reads an age such as "3", "2.5 yrs", "18 months" or "new". A bare number is in `usual_unit`.
fn read_as_months(text: Str, usual_unit: Str) -> Months? {
  if text.is_empty() or text.equals_no_case_ascii("new") { return 0 }
  (number, unit) = try number_and_unit(text)
  count = try Months.read(number)
  match if unit.is_empty() { usual_unit } else { unit[..] } {
    "y" | "yr" | "yrs" | "year" | "years" => count.mul_div(12, 1, :down)
    "m" | "mo" | "mos" | "month" | "months" => count
    else => none
  }
}

// Adds up what's written for the years and for the months. Either may be blank, but not both.
pub fn read_age(years: Str, months: Str = "") -> Age? {
  if years.is_empty() and months.is_empty() { return none }
  sum = try (try read_as_months(years, "years")).checked_add(try read_as_months(months, "months"))
  Age.of(Years.units(sum.div(12, :half_up).units))
}

pub fn read_percent(text: Str) -> Percent? {
  percent = try Percent.read(try plain_number(text.trim_suffix("%").trim()))
  if percent <= 100 { percent } else { none }
}

// Returns `rate` percent of an amount, to the nearest cent.
pub fn at_rate(amount: Usd, rate: Percent) -> Usd {
  amount.mul_div(rate.units, 100_00, :half_up) else panic("a rate is at most 100%")
}

// Writes an amount for a sentence, as in "$1,234.50" or "-$3.00".
pub fn dollars(amount: Usd) -> Text {
  sign = if amount < 0 { "-" } else { "" }
  "{sign}${amount.abs().text().with_commas()}"
}
