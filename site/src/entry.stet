// Reads the numbers that the designer types. Each function returns none for one that's refused.
import unicode
import ./rules/amounts { Percent, Tenths, Weight }

pub fn weight(typed: Str) -> Weight? {
  number = try tenths(typed)
  if number % 10 == 0 { Weight.of(number / 10) } else { none }
}

pub fn percent(typed: Str) -> Percent? { Percent.of(try tenths(typed)) }

const most_grams = 100_000

pub fn jar(typed: Str) -> Tenths? {
  number = try tenths(typed)
  if number <= most_grams * 10 { Tenths.of(number) } else { none }
}

// Nothing is rounded, so "2.50" is 25 tenths and "2.55" is refused.
fn tenths(typed: Str) -> Int? {
  (whole, after_point) = unicode.trim(typed).cut('.')
  fraction = after_point else ""
  if whole.is_empty() and fraction.is_empty() { return none }

  places = fraction.pad_end(1, fill: '0')
  if places.bytes[1..].any(digit => digit != '0') { return none }
  "{try without_commas(whole)}{places.first_bytes(1)}".parse_digits(10)
}

// A comma may only mark the thousands, so that "2,5" isn't taken for 25.
fn without_commas(whole: Str) -> Text? {
  (thousands, some(rest)) = whole.cut(',') else return whole
  is_grouped = 1 <= thousands.size <= 3 and not thousands.starts_with("0") and rest.size == 3
  if is_grouped { "{thousands}{rest}" } else { none }
}
