// Reads the names, numbers and symbols of one line.
import scan

// A mistake in the input. Lines count from 1.
pub data Mistake { line: Int, message: Text }

pub type Line { pub readonly number: Int, scanner: scan.Scanner }

const name_bytes = ascii_set_where(c => c is 'a'..='z' | 'A'..='Z' | '0'..='9' | '_' | '.')

pub fn Line.new(number: Int, text: Str) -> Line {
  Line { number, scanner: scan.new(text.cut('#').0) }
}

pub fn Line.mistake(self, take message: Text) -> Mistake { Mistake { line: @number, message } }

pub fn Line.is_at_end(edit self) -> Bool { @scanner.skip_to_token() is none }

pub fn Line.is_at_number(edit self) -> Bool { @scanner.skip_to_token() is some('0'..='9' | '-') }

pub fn Line.is_at_minus(edit self) -> Bool { @scanner.skip_to_token() is some('-') }

pub fn Line.is_at_place(edit self) -> Bool {
  @scanner.skip_to_token() is some('a'..='z' | 'A'..='Z' | '_' | '[')
}

// Each `eat` consumes its argument if that comes next, and returns whether it did.
pub fn Line.eat(edit self, symbol: Str) -> Bool { @scanner.eat_token(symbol) }

pub fn Line.eat_keyword(edit self, keyword: Str) -> Bool {
  @scanner.eat_keyword(keyword, name_bytes)
}

pub fn Line.skip(edit self, symbol: Str) {
  if not @eat(symbol) { fail @unexpected("`{symbol}`") }
}

pub fn Line.skip_keyword(edit self, keyword: Str) {
  if not @eat_keyword(keyword) { fail @unexpected("`{keyword}`") }
}

pub fn Line.skip_end(edit self) {
  if not @is_at_end() { fail @unexpected("the end of the line") }
}

pub fn Line.unexpected(self, wanted: Str) -> Mistake {
  rest = @scanner.rest.trim().first_bytes(24)
  if rest.is_empty() { return @mistake("expected {wanted} at the end of the line") }
  @mistake("expected {wanted} at `{rest}`")
}

pub fn Line.name(edit self) -> Str {
  if @scanner.skip_to_token() is not some('a'..='z' | 'A'..='Z' | '_') {
    fail @unexpected("a name")
  }

  @scanner.eat_word(name_bytes)
}

fn Line.magnitude(edit self) -> u64 {
  if @scanner.skip_to_token() is not some('0'..='9') { fail @unexpected("a number") }
  word = @scanner.eat_word(name_bytes)
  value = if word.strip_prefix("0x") is some(hex) {
    hex.parse_digits_u64(16)
  } else {
    word.to_u64()
  }

  value else fail @mistake("`{word}` isn't a number that fits in 64 bits")
}

// Reads a 64-bit constant. A negative one stands for its two's complement.
pub fn Line.constant(edit self) -> u64 {
  if not @eat("-") { return @magnitude() }
  value = @magnitude()
  if value > 1 << 63 {
    fail @mistake("`-{value}` isn't a number that fits in 64 bits")
  }

  0 -% value
}

pub fn Line.number_between(edit self, low: Size, high: Size, what: Str) -> Size {
  value = @magnitude()
  if not u64(low) <= value <= u64(high) { fail @mistake("{what} must be from {low} to {high}") }
  Int(value)
}
