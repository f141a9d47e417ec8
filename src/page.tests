test "a sealed page gives back its payload" {
  image = seal(7, "hello")
  payload = unseal(7, image)
  expect payload.starts_with("hello") and payload[5..].all(byte => byte == 0)
}

test "a changed byte is noticed" (position: u16, flipped: u8) {
  var image = seal(7, "hello")
  image[Int(position) % size] ^= max(flipped, 1)
  expect unseal(7, image) fails Damaged { page: 7, .. }
}

test "a page that's misplaced, cut short or blank is noticed" {
  image = seal(7, "hello")
  expect unseal(8, image) fails Damaged { page: 8, .. }
  expect unseal(7, image[..100]) fails Damaged { page: 7, .. }
  expect unseal(0, List.filled(size, u8(0))) fails Damaged { page: 0, .. }
}

// This was worked out separately, as the CRC-32C of the number's 8 bytes and the padded payload.
test "the checksum stays as existing archives have it" {
  expect seal(7, "hello").le32(0) == 0x222a5460
}
