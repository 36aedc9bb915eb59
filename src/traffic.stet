// Why a datagram was dropped.
pub type Reason =
  | malformed
  | bad_signature
  | stale_request
  | no_session
  | wrong_address
  | unbound_channel
  | not_invited
  | peer_not_heard
  | too_large
