// Turns text into a controller's bytes, for entrants who'd rather not write them by hand.
//
//   gain = 40          ; a name for a number
//   again:             ; a name for the next instruction
//     load [vane]      ; Brackets read that byte of memory. The panel's names are built in.
//     scale gain
//     store rudder
//     wait
//     jump again

import ./plain/panel { Register }
import ./program { Operation, max_instructions, memory_flag }

pub data BadSource { line: Int, problem: SourceProblem }

pub type SourceProblem =
  | unknown_operation(Text)
  | wrong_operands
  | bad_value(Text)
  | bad_name(Text)
  | repeated_name(Text)
  | too_long

BadSource is Shown {
  fn text(self) -> Text {
    reason = match @problem {
      :unknown_operation(word) => "there's no operation called {word}"
      :wrong_operands => "wait takes no operand, and every other operation takes one"
      :bad_value(word) => "{word} isn't a known name, or a number from -128 to 255"
      :bad_name(word) => "{word} isn't a letter followed by letters, digits and underscores"
      :repeated_name(name) => "{name} already has a meaning"
      :too_long => "only {max_instructions} instructions fit"
    }

    "line {@line}: {reason}"
  }
}

data Statement { line: Int, words: List<Str> }

pub fn assemble(source: Str) -> List<u8> fails BadSource {
  var names = Map<Text, u8>(), statements = List<Statement>()
  for register in Register.all { names[register.name] = register.address }

  // Names are collected first, so that a jump can go forward.
  for index, text in source.lines() {
    line = index + 1
    var code = text.cut(';').0
    if code.cut('=') is (name, some(value)) {
      define(edit names, name.trim(), value_of(value.trim(), names, line), line)
      continue
    }

    if code.cut(':') is (label, some(rest)) {
      // The counter wraps, so the instruction after a full program's last is its first.
      define(edit names, label.trim(), u8.wrap(statements.size), line)
      code = rest
    }

    if code.is_blank() { continue }
    if statements.size == max_instructions { fail BadSource { line, problem: :too_long } }
    statements.push(Statement { line, words: code.words().list() })
  }

  var bytes = List<u8>()
  for statement in statements { bytes.extend(encode(statement, names)) }
  bytes
}

fn define(edit names: Map<Text, u8>, name: Str, value: u8, line: Int) fails BadSource {
  is_word = name.bytes.all(byte => byte.is_letter() or byte.is_digit() or byte == '_')
  if not (is_word and name.size > 0 and name[0].is_letter()) {
    fail BadSource { line, problem: :bad_name(name) }
  }

  if names.has(name) { fail BadSource { line, problem: :repeated_name(name) } }
  names[name] = value
}

fn encode(statement: Statement, names: Map<Text, u8>) -> [u8; 2] fails BadSource {
  Statement { line, words } = statement
  operation = Operation.from_name(words[0])
    else fail BadSource { line, problem: :unknown_operation(words[0]) }

  opcode = u8(Int(operation))
  if words.size != if operation is :wait { 1 } else { 2 } {
    fail BadSource { line, problem: :wrong_operands }
  }

  operand = words.get(1) else return [opcode, 0]
  if operand.strip_prefix("[") is some(opened) and opened.strip_suffix("]") is some(address) {
    return [opcode | memory_flag, value_of(address, names, line)]
  }

  [opcode, value_of(operand, names, line)]
}

fn value_of(word: Str, names: Map<Text, u8>, line: Int) -> u8 fails BadSource {
  if names.get(word) is some(value) { return value }
  if word.to_int() is some(number) and -128 <= number <= 255 { return u8.wrap(number) }
  if word.strip_prefix("0x") is some(digits)
      and digits.parse_digits(16) is some(number)
      and number <= 255 {
    return u8(number)
  }

  fail BadSource { line, problem: :bad_value(word) }
}
