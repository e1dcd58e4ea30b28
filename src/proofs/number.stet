// Why a number's text reads back as its value.
part of number

spec fn are_digits(text: [u8]) -> Bool {
  every byte in text { '0' <= byte <= '9' }
}

proof fn padded_reads_back(magnitude: Int, width: Int) {
  require magnitude >= 0

  spec padded = decimal(magnitude).pad_start(width, '0')
  claim are_digits(padded) and value_of_digits(padded, 10) == magnitude
}

proof fn point_reads_back(number: Number, sign: [u8], whole: [u8], fraction: [u8]) {
  require sign == if number.digits.negative { "-".bytes } else { [] }
  require whole.size > 0 and fraction.size == number.places and are_digits(whole + fraction)
  require value_of_digits(whole + fraction, 10) == number.digits.magnitude.value()
  claim number.is_written_as(sign + whole + if number.places == 0 { [] } else { ['.'] + fraction })
}
