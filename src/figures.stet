// The numbers in an SVG attribute. They need nothing between them where that's clear, as in
// "1-2.5.5".
import scan { Scanner }

const digits = ascii_set("0123456789")

pub fn is_next(edit scanner: Scanner) -> Bool {
  scanner.skip_to_token() is some('0'..='9' | '+' | '-' | '.')
}

// Also takes any comma after the number.
pub fn read(edit scanner: Scanner) -> F64 {
  _ = scanner.skip_to_token()
  start = scanner.offset()
  skip_integer(edit scanner)
  if scanner.eat(".") { scanner.skip_while(digits) }
  if scanner.eat("e") or scanner.eat("E") { skip_integer(edit scanner) }
  number =
    scanner.text_since(start).to_float() else fail scanner.error_at(start, "expected a number")
  _ = scanner.eat_token(",")
  number
}

fn skip_integer(edit scanner: Scanner) {
  _ = scanner.eat("-") or scanner.eat("+")
  scanner.skip_while(digits)
}

// All the numbers that come next.
pub fn read_all(edit scanner: Scanner) -> List<F64> {
  var numbers = List<F64>()
  while is_next(edit scanner) { numbers.push(read(edit scanner)) }
  numbers
}

test "numbers may be run together" {
  var scanner = scan.new(" 1-2.5.5+1e2 ,\n3.E-1z")
  expect read_all(edit scanner) == [1.0, -2.5, 0.5, 100.0, 0.3]
}
