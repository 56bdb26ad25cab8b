# A data logger's firmware, as a word of machine code on each line.

# control:
20000030  # 0x00  push r4, r5
32000020  # 0x04  call parse
42000001  # 0x08  call r1, which is store or transmit
30000004  # 0x0c  jump 0x04

# idle:
10000000  # 0x10  work
30000010  # 0x14  jump idle

# store:
10000000  # 0x18  work
02000000  # 0x1c  ret

# parse:
22000018  # 0x20  reserve 24
3100002c  # 0x24  branch 0x2c
32000020  # 0x28  call parse
23000018  # 0x2c  release 24
33000034  # 0x30  tail checksum

# checksum:
22000028  # 0x34  reserve 40
23000028  # 0x38  release 40
02000000  # 0x3c  ret

# transmit:
22000040  # 0x40  reserve 64
32000034  # 0x44  call checksum
23000040  # 0x48  release 64
02000000  # 0x4c  ret

# uart:
200000f0  # 0x50  push r4 to r7
32000018  # 0x54  call store
210000f0  # 0x58  pop r4 to r7
02000000  # 0x5c  ret

# tick:
10000000  # 0x60  work
02000000  # 0x64  ret
