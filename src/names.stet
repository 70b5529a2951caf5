// Decides which names mean the same cow. Her ear tag may say 412 where her collar's file says 0412.

// A cow is known by her file's name, without its folder or its extension.
pub fn cow_of(path: Str) -> Text {
  (folder_or_name, last) = path.cut_last('/')
  name = last else folder_or_name
  (stem, _) = name.cut_last('.')
  if stem.is_empty() { name } else { stem }
}

// Returns what all of a cow's names have in common: a number without its leading zeros, or any
// other name as it is. A number stays text, since it may be of any length.
pub fn key_of(name: Str) -> Str {
  if name.is_empty() or not name.bytes.all(byte => byte.is_digit()) { return name }

  // Cow 000 keeps her last zero.
  name[min(name.skip(0, "0"), name.size - 1)..]
}

// The rest states the rule for the prover.

spec fn is_number(name: [u8]) -> Bool {
  name.size > 0 and every byte in name { '0' <= byte <= '9' }
}

// Whether the long name is the short one with some zeros in front, or none.
spec fn pads(long: [u8], short: [u8]) -> Bool {
  zeros = long.size - short.size
  zeros >= 0 and long[zeros..] == short and every at in 0..zeros { long[at] == '0' }
}

// Two names are one cow's exactly when they're equal, or are numbers that differ only in leading
// zeros.
pub proof fn only_leading_zeros_are_passed_over(a: Text, b: Text) {
  claim (key_of(a) == key_of(b))
    == (a == b or (is_number(a) and is_number(b) and (pads(a, b) or pads(b, a))))
}
