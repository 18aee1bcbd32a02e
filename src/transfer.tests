expect encode([-20, 1.5], :ascii, :big_endian) == "-20,1.5"

expect encode([-20, 1.5], :real_32, :big_endian)
  == ['#', '1', '8', 0xc1, 0xa0, 0, 0, 0x3f, 0xc0, 0, 0]

expect encode([-20], :real_32, :little_endian) == ['#', '1', '4', 0, 0, 0xa0, 0xc1]
