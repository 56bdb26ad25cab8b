function control 0x00
function idle    0x10
function parse   0x18
function yield   0x24
function uart    0x34
function adc     0x44

task control
task idle
assume yield 36  # The context switch has a setsp.

interrupt uart 2
interrupt adc 3
stack irq from 2

size control 128
size idle 56
size irq 132
