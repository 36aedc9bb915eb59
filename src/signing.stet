// Keys, and the tags that they put on messages. The operator's secret gives each device a key,
// and that gives each session one. No key is ever sent over the network.
import sha256

pub const tag_size = 16

pub type SigningKey { bytes: [u8; 32] }

pub fn SigningKey.of_secret(secret: [u8]) -> SigningKey {
  claim result.bytes == sha256.sha256(secret)

  SigningKey { bytes: sha256.sha256(secret) }
}

pub fn SigningKey.for_device(self, name: [u8]) -> SigningKey {
  claim result.bytes[..] == sha256.hmac_of(@bytes, "device".bytes + name)

  @derive("device", name)
}

pub fn SigningKey.for_session(self, nonce: u64, salt: [u8]) -> SigningKey {
  claim result.bytes[..]
    == sha256.hmac_of(@bytes, "session".bytes + big_endian_bytes(nonce, 8) + salt)

  @derive("session", concat([nonce.be_bytes(), salt]))
}

fn SigningKey.derive(self, purpose: Str, subject: [u8]) -> SigningKey {
  SigningKey { bytes: sha256.hmac_bytes(@bytes, concat([purpose, subject])) }
}

pub spec fn SigningKey.is_tag_of(self, tag: [u8], message: [u8]) -> Bool {
  tag == sha256.hmac_of(@bytes, message)[..16]
}

pub fn SigningKey.tag(self, message: [u8]) -> [u8; tag_size] {
  claim result[..] == sha256.hmac_bytes(@bytes, message)[..16]

  sum = sha256.hmac_bytes(@bytes, message)
  var tag: [u8; tag_size] = [0; tag_size]
  for i in 0..tag_size { tag[i] = sum[i] }
  tag
}

// Returns whether the datagram ends with this key's tag for the rest of it.
pub fn SigningKey.has_signed(self, datagram: [u8]) -> Bool {
  // The whole tag is checked, and it covers every other byte.
  claim result
    == (datagram.size >= 16
      and datagram[datagram.size - 16..]
        == sha256.hmac_bytes(@bytes, datagram[..datagram.size - 16])[..16])

  end = datagram.size - tag_size
  end >= 0 and sha256.constant_time_eq(@tag(datagram[..end]), datagram[end..])
}
