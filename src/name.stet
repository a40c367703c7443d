// The ids that callers choose for customers, products, batches and reports.

// A name can go in a URL's path as it is. Names are compared byte by byte, so case matters.
pub type Name = Text
  where is_name(it), "must be 1 to 64 letters, digits or -_.: and begin with a letter or a digit"

fn is_name(text: Str) -> Bool {
  first = text.bytes.first() else return false
  text.size <= 64
    and is_alphanumeric(first)
    and text.bytes.all(byte => is_alphanumeric(byte) or byte is '-' | '_' | '.' | ':')
}

fn is_alphanumeric(byte: u8) -> Bool { byte.is_letter() or byte.is_digit() }

expect is_name(each("a", "7", "Acme-2.eu_west:1", "a".repeat(64)))
expect not is_name(each("", "..", "-a", "a/b", "a b", "é", "a".repeat(65)))
