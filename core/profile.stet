// What a client is entitled to.

pub type Count = Int where 1 <= it <= 0xffff_ffff

pub data Profile {
  // The client's weight when the server is divided. Only the ratios between shares matter.
  share: Count = 1,
}
