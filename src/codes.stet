// The code that lets someone into a shop. It's short enough to read out across a room.
import sha256

// These can't be mistaken for one another, as 0 and O or 1 and I could.
const symbols = "23456789ABCDEFGHJKLMNPQRSTUVWXYZ"

// Returns a code such as 7KQ2M-XD9HT, which is 50 random bits.
pub fn new_code() -> Text { "{random_half()}-{random_half()}" }

fn random_half() -> Text {
  var half = ""
  for _ in 0..5 { half.push(symbols[Random.below(symbols.size)]) }
  half
}

// Shops are found by this, since any code can read an index. Case, spaces and hyphens don't matter.
pub fn fingerprint(code: Str) -> [u8; 32] {
  sha256.sha256(code.trim().upper_ascii().replace("-", "").replace(" ", ""))
}

expect fingerprint(" 7kq2m xd9ht\n") == fingerprint("7KQ2M-XD9HT")
expect fingerprint("7KQ2M-XD9HU") != fingerprint("7KQ2M-XD9HT")
