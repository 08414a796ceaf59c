test "just the controls, the odd spaces and the zero-width characters count as hidden" {
  for code in 0..=0x10ffff {
    char = Char.of(u32(code)) else continue
    is_control = code is 0..=0x1f | 0x7f..=0x9f
    is_odd_space =
      code is 0xa0 | 0x1680 | 0x2000..=0x200a | 0x2028 | 0x2029 | 0x202f | 0x205f | 0x3000
    has_no_width = code is 0x200b | 0x200c | 0x200d | 0xfeff
    expect hides_a_character("R{char}") == (is_control or is_odd_space or has_no_width)
  }
}
