task control: 96 bytes
      12  control calls parse at 0x000004
      64  parse is deepest at 0x000018
      20  interrupt leaves for another stack

task idle: 60 bytes
       4  idle calls yield at 0x000010
      36  yield is assumed
      20  interrupt leaves for another stack

stack irq: 132 bytes
       0  interrupt at priority 2 enters uart
      20  uart calls parse at 0x000038
      64  parse is deepest at 0x000018
      20  interrupt at priority 3 enters adc
      28  adc is deepest at 0x000044

sizes:
  task control: 128 given, 32 spare
  task idle: 56 given, 4 short
  stack irq: 132 given, 0 spare
