task control: 208 bytes
      12  control calls parse at 0x000004
      84  parse calls parse at 0x000028 (3 x 28)
       0  parse tail-calls checksum at 0x000030
      44  checksum is deepest at 0x000034
      20  interrupt at priority 1 enters uart
      20  uart calls store at 0x000054
       4  store is deepest at 0x000018
      20  interrupt at priority 2 enters tick
       4  tick is deepest at 0x000060

task idle: 72 bytes
       4  idle is deepest at 0x000010
      20  interrupt at priority 1 enters uart
      20  uart calls store at 0x000054
       4  store is deepest at 0x000018
      20  interrupt at priority 2 enters tick
       4  tick is deepest at 0x000060
