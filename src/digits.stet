// Writes the figures that are published.
import big { Integer }

// For example, -30,000 is written as -3.0000.
pub fn four_places(ten_thousandths: Integer) -> Text {
  sign = if ten_thousandths.negative { "-" } else { "" }
  digits = ten_thousandths.magnitude.decimal().pad_start(5, '0')
  "{sign}{digits.first_bytes(digits.size - 4)}.{digits.last_bytes(4)}"
}
