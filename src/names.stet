// What markets and restaurants are called, and the keys and passwords that let an owner in.
import codec
import sha256

// Other players see a name, so it can't hold anything that would pass for the server's own words.
pub type Name = Text where is_name(it)

fn is_name(text: Str) -> Bool {
  1 <= text.size <= 16
    and text[0] is 'a'..='z'
    and text.bytes.all(byte => byte is 'a'..='z' | '0'..='9' | '-')
}

// The server keeps only this, so a copy of its data doesn't let anyone take a seat.
pub data KeyHash { digest: [u8; 32] }

pub fn new_key() -> Text { codec.hex(Random.bytes(16)) }

pub fn hash_key(key: Str) -> KeyHash { KeyHash { digest: sha256.sha256(key) } }

// The server keeps only this of a market's password. It's a fast hash, since anyone can have the
// server try a guess, so someone with a copy of the data could still search for a short word.
pub data PasswordHash { salt: List<u8>, digest: [u8; 32] }

pub fn hash_password(word: Name) -> PasswordHash {
  salt = Random.bytes(16)
  PasswordHash { salt, digest: sha256.hmac_bytes(salt, word) }
}

pub fn PasswordHash.matches(self, word: Str) -> Bool { sha256.verify(@salt, word, @digest) }

expect is_name("chez-ann-2") and is_name("a".repeat(16))
expect not is_name(each("", "2ann", "ann:", "an n", "é", "aaaaaaaaaaaaaaaaa"))
