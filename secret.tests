test "a secret of the wrong size is refused" {
  size = each(0, 15, 17, 32)
  expect Secret.from_bytes(List.filled(size, u8(7))) fails BadSecret { size }
  expect "{BadSecret { size }}" == "a secret has 16 bytes, and not {size}"
}
