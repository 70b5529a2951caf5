// Decides which names mean the same cow. Her ear tag may say 412 where her collar's file says 0412.

// Returns what all of a cow's names have in common: a number without its leading zeros, or any
// other name as it is. A number stays text, since it may be of any length.
pub fn key_of(name: Str) -> Str {
  if name.is_empty() or not name.bytes.all(byte => byte.is_digit()) { return name }

  // Cow 000 keeps her last zero.
  name[min(name.skip(0, "0"), name.size - 1)..]
}
