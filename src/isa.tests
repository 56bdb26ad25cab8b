test decode {
  0x01_000000 => :halt
  0x02_000000 => :ret
  0x10_000000 => :work
  0x1f_ffffff => :work
  0x20_000000 => :grow(0)
  0x20_008013 => :grow(16)
  0x20_00ffff => :grow(64)
  0x21_000030 => :shrink(8)
  0x22_00ffff => :grow(65535)
  0x23_000101 => :shrink(257)
  0x24_00000f => :set_stack_pointer
  0x30_123454 => :jump(:direct(0x123454))
  0x31_fffffc => :branch(0xfffffc)
  0x32_000040 => :call(:direct(0x40))
  0x33_000040 => :tail_call(:direct(0x40))
  0x40_000003 => :jump(:indirect)
  0x42_000003 => :call(:indirect)
  0x43_000003 => :tail_call(:indirect)
}

test "blank memory and unassigned opcodes aren't instructions" {
  expect decode(each(0x00_000000, 0xff_ffffff, 0x0f_000000, 0x25_000000, 0x41_000000)) is none
}

test "an instruction with an unused bit set is illegal" {
  expect decode(each(0x01_000001, 0x02_800000)) is none
  expect decode(each(0x20_010000, 0x21_010000, 0x22_010000, 0x23_010000)) is none
  expect decode(each(0x24_000010, 0x40_000010, 0x42_000010, 0x43_000010)) is none
}

test "only a whole, aligned word is fetched" {
  image = Image { bytes: [0x22, 0x00, 0x01, 0x02, 0x02, 0, 0, 0, 0x01, 0, 0] }
  expect image.fetch(0) == :grow(0x102)
  expect image.fetch(4) == :ret
  expect image.fetch(each(2, 8, 12, max_image_size)) is none
}
