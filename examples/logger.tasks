function control  0x00
function idle     0x10
function store    0x18
function parse    0x20
function checksum 0x34
function transmit 0x40
function uart     0x50
function tick     0x60

task control
task idle

interrupt uart 1
interrupt tick 2

targets 0x08 store transmit
limit parse 4  # A record nests at most four deep.
