// What markets and restaurants are called, and the keys that let an owner back in.
import codec
import sha256

// Other players see a name, so it can't hold anything that would pass for the server's own words.
pub type Name = Text where is_name(it)

fn is_name(text: Str) -> Bool {
  1 <= text.size <= 16
    and text[0] is 'a'..='z'
    and text.bytes.all(byte => byte is 'a'..='z' | '0'..='9' | '-')
}

// The server keeps only this, so a copy of its data doesn't let anyone take a seat.
pub data KeyHash { digest: [u8; 32] }

pub fn new_key() -> Text { codec.hex(Random.bytes(16)) }

pub fn hash_key(key: Str) -> KeyHash { KeyHash { digest: sha256.sha256(key) } }

expect is_name("chez-ann-2") and is_name("a".repeat(16))
expect not is_name(each("", "2ann", "ann:", "an n", "é", "aaaaaaaaaaaaaaaaa"))
