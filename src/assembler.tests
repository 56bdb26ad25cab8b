// A small assembler, so that tests can spell out their programs.
//
// Statements are separated by a line break or a semicolon, and may begin with `label:`. An operand
// is a label, a decimal number, or `r` for a register. `push 3` pushes three registers, and
// `word 0` is raw data.
import ./isa { Address, Image }

pub data Assembly { image: Image, labels: Map<Text, Address> }

pub fn Assembly.address(self, label: Str) -> Address {
  @labels.get(label) else panic("no label {label}")
}

pub fn assemble(source: Str) -> Assembly {
  var labels = Map<Text, Address>(), statements = List<List<Text>>()
  for statement in source.replace(";", "\n").lines() {
    var words = List<Text>()
    for word in statement.words() {
      if word.strip_suffix(":") is some(label) {
        labels[label] = 4 * statements.size
      } else {
        words.push(word)
      }
    }

    if not words.is_empty() { statements.push(words) }
  }

  var bytes = List<u8>()
  for words in statements {
    operand = words.get(1) else "0"
    number = labels.get(operand) else operand.to_int() else 0
    bytes.put_be32(u32(encode(words[0], operand == "r", number)))
  }

  Assembly { image: Image { bytes }, labels }
}

fn encode(mnemonic: Str, is_indirect: Bool, operand: Int) -> Int {
  match (mnemonic, is_indirect) {
    ("word", false) => operand
    ("halt", false) => 0x01_000000
    ("ret", false) => 0x02_000000
    ("work", false) => 0x10_000000
    ("push", false) => 0x20_000000 + (1 << operand) - 1
    ("pop", false) => 0x21_000000 + (1 << operand) - 1
    ("reserve", false) => 0x22_000000 + operand
    ("release", false) => 0x23_000000 + operand
    ("setsp", true) => 0x24_000000
    ("jump", false) => 0x30_000000 + operand
    ("branch", false) => 0x31_000000 + operand
    ("call", false) => 0x32_000000 + operand
    ("tail", false) => 0x33_000000 + operand
    ("jump", true) => 0x40_000000
    ("call", true) => 0x42_000000
    ("tail", true) => 0x43_000000
    else => panic("can't assemble {mnemonic}")
  }
}
