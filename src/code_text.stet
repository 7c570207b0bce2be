// The text of an invitation code, such as 7K3QM-X9D2B. It's passed on by hand and read aloud.

// Crockford's base 32, which leaves out the letters that look like digits.
const alphabet: Str = "0123456789ABCDEFGHJKMNPQRSTVWXYZ"

// Ten symbols are 50 bits, so a typo or a guess is very unlikely to be another code.
const symbols = 10

fn hyphenated(plain: Str) -> Text { "{plain[..symbols / 2]}-{plain[symbols / 2..]}" }

pub fn draw() -> Text {
  var plain = ""
  for _ in 0..symbols { plain.push_char(Char(alphabet[Random.below(alphabet.size)])) }
  hyphenated(plain)
}

// Returns a typed code as it was issued, or none if it can't be one.
pub fn read(typed: Str) -> Text? {
  var plain = ""
  for byte in typed.bytes.upper_ascii() {
    match byte {
      '-' | ' ' => {}
      'O' => plain.push('0')
      'I' | 'L' => plain.push('1')
      else => if alphabet.bytes.has(byte) { plain.push_char(Char(byte)) } else { return none }
    }
  }

  if plain.size == symbols { hyphenated(plain) } else { none }
}

expect read("7k3qm x9d2b") == "7K3QM-X9D2B"
expect read("oOiIl-LABCD") == "00111-1ABCD"
expect read(each("", "7K3QM", "7K3QM-X9D2BB", "7K3QM-X9D2U", "7K3QM-X9Dé")) is none

test "a code reads back as itself" {
  drawn = draw()
  expect read(drawn) == drawn
}
