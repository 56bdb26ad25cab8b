# Firmware that runs under a kernel, as a word of machine code on each line.

# control:
22000008  # 0x00  reserve 8
32000018  # 0x04  call parse
32000024  # 0x08  call yield
30000004  # 0x0c  jump 0x04

# idle:
32000024  # 0x10  call yield
30000010  # 0x14  jump idle

# parse:
2200003c  # 0x18  reserve 60
2300003c  # 0x1c  release 60
02000000  # 0x20  ret

# yield:
2000007f  # 0x24  push r0 to r6
24000001  # 0x28  setsp r1
2100007f  # 0x2c  pop r0 to r6
02000000  # 0x30  ret

# uart:
22000010  # 0x34  reserve 16
32000018  # 0x38  call parse
23000010  # 0x3c  release 16
02000000  # 0x40  ret

# adc:
22000018  # 0x44  reserve 24
23000018  # 0x48  release 24
02000000  # 0x4c  ret
