// The name of a policy, a group or a peer.
pub type Name = Text where 1 <= it.size <= 64 and it.bytes.all(byte => is_name_byte(byte))

fn is_name_byte(byte: u8) -> Bool { byte is 'a'..='z' | '0'..='9' | '-' | '_' | '.' }
