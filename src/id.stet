// The ids that stewards choose for districts, boreholes, grants and patches.

// It's safe in a URL's path as it stands.
pub type Id = Text
  where is_id(it),
    "must be 1 to 64 letters, digits, dots, dashes or underscores, and begin with a letter or digit"

fn is_id(text: Str) -> Bool {
  first = text.get(0) else return false
  text.size <= 64
    and (first.is_letter() or first.is_digit())
    and text.bytes.all(byte => byte.is_letter() or byte.is_digit() or byte is '.' | '-' | '_')
}

expect is_id("KAD-2026_0.1")
expect not is_id(each("", "..", "a/b", "a b", "Şişli"))
expect is_id("a".repeat(64)) and not is_id("a".repeat(65))
