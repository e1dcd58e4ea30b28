// Decimal numbers, read exactly as they're written.
import big { Integer }
import system

part proofs/number

// Three digits cover whatever a spreadsheet or a script writes. With no limit, a cell of a few
// bytes could stand for a number that fills the memory.
pub const max_exponent = 999

// The number `digits / 10^places`.
pub data Number { digits: Integer, places: Size }

pub spec fn ten_to(exponent: Int) -> Int { big.power(10, exponent) }

// The number is exactly `numerator / denominator`.
pub spec fn Number.is_fraction(self, numerator: Int, denominator: Int) -> Bool {
  denominator > 0 and @digits.value() * denominator == numerator * ten_to(@places)
}

// The text is this number's exact value, as digits with an optional sign, point and exponent.
pub spec fn Number.is_written_as(self, text: [u8]) -> Bool {
  (mantissa, exponent_text) = text.cut(if text.has('E') { 'E' } else { 'e' })
  (whole, after_point) = mantissa.cut('.')
  fraction = after_point else []

  // `ten_to` is 1 for a negative exponent, so just one side of the fraction is scaled.
  parsed_int(whole + fraction) is some(digits)
    and parsed_int(exponent_text else ['0']) is some(exponent)
    and @is_fraction(digits * ten_to(exponent - fraction.size), ten_to(fraction.size - exponent))
}

pub fn power_of_ten(exponent: Size) -> Integer {
  claim result.value() == ten_to(exponent)

  Integer.from_int(10).pow(exponent)
}

// Reads a number such as 120, -3.5, .25 or 1.5e-05.
pub fn parse(text: Str) -> Number? {
  claim if result is some(number) { number.is_written_as(text) }

  (mantissa, exponent_text) = text.cut(if text.has('E') { 'E' } else { 'e' })
  exponent = try (exponent_text else "0").to_int()
  if not -max_exponent <= exponent <= max_exponent { return none }

  (whole, after_point) = mantissa.cut('.')
  fraction = after_point else ""
  if not fraction.bytes.all(byte => byte.is_digit()) { return none }

  digits = try Integer.parse_decimal("{whole}{fraction}", system.no_limit)
  places = fraction.size - exponent
  if places < 0 {
    return Number { digits: digits.mul(power_of_ten(-places)), places: 0 }
  }

  Number { digits, places }
}

// Returns the number times 10^places, which is whole.
pub fn Number.scaled(self, places: Size) -> Integer {
  require places >= @places
  claim @is_fraction(result.value(), ten_to(places))

  proof big.exponents_add(10, places - @places, @places)
  @digits.mul(power_of_ten(places - @places))
}

pub fn Number.is_above(self, other: Number) -> Bool {
  places = max(@places, other.places)
  @scaled(places).compare(other.scaled(places)) > 0
}

// Returns the number as an Integer, or none if it isn't whole.
pub fn Number.whole(self) -> Integer? {
  claim if result is some(whole) { @is_fraction(whole.value(), 1) }

  division = @digits.div_rem_floor(power_of_ten(@places)) else panic("a power of ten isn't zero")
  if division.remainder.is_zero() { division.quotient } else { none }
}

// Returns the nearest number with exactly this many places. A half goes away from zero.
pub fn Number.rounded(self, places: Size) -> Number {
  claim result.places == places
  claim 2 * (result.digits.value() * ten_to(@places) - @digits.value() * ten_to(places)).abs()
    <= ten_to(@places)

  proof if places < @places { big.exponents_add(10, @places - places, places) }
  if places >= @places { return Number { digits: @scaled(places), places } }
  digits = @digits.div_rounded(power_of_ten(@places - places), :half_up)
    else panic("a power of ten isn't zero")
  Number { digits, places }
}

// Returns the number with all its places, and no exponent.
pub fn Number.decimal(self) -> Text {
  claim @is_written_as(result)

  sign = if @digits.negative { "-" } else { "" }
  padded = @digits.magnitude.decimal().pad_start(@places + 1, '0')
  point = padded.size - @places
  proof padded_reads_back(@digits.magnitude.value(), @places + 1)
  proof point_reads_back(self, sign, padded[..point], padded[point..])
  if @places == 0 { "{sign}{padded}" } else { "{sign}{padded[..point]}.{padded[point..]}" }
}
