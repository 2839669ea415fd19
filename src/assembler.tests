import ./program { Program }

test "every kind of line, worked by hand" {
  source = """
    ; A comment may hold = and : too.
    gain = -40
    again: load [vane]
      jump_zero done  ; forward

      scale gain
      store 0xfe
    done:
      wait
      jump again
    """

  expect assemble(source) == [0x11, 0xf0, 0x0d, 4, 0x06, 216, 0x02, 0xfe, 0x00, 0, 0x0c, 0]
}

fn complaint(source: Str) -> Text {
  _ = assemble(source) catch e { return "{e}" }
  "none"
}

test complaint {
  "wait\nsteer 1" => "line 2: there's no operation called steer"
  "load"          => "line 1: wait takes no operand, and every other operation takes one"
  "wait 3"        => "line 1: wait takes no operand, and every other operation takes one"
  "load 256"      => "line 1: 256 isn't a known name, or a number from -128 to 255"
  "load -129"     => "line 1: -129 isn't a known name, or a number from -128 to 255"
  "load 0x100"    => "line 1: 0x100 isn't a known name, or a number from -128 to 255"
  "load [vane"    => "line 1: [vane isn't a known name, or a number from -128 to 255"
  "5 = 6"         => "line 1: 5 isn't a letter followed by letters, digits and underscores"
  "vane: wait"    => "line 1: vane already has a meaning"
  ""              => "none"
}

test "a program may fill the controller, but not overflow it" {
  expect assemble("wait\n".repeat(256)).size == 512
  expect complaint("wait\n".repeat(257)) == "line 257: only 256 instructions fit"
}

// These include spaces that `is_blank` knows and `words` doesn't.
const vocabulary =
  "load|wait|a|vane|5|-|0x|99999999999999999999|[|]|:|=|;| |\n|\r|\u{b}|\u{c}|\u{a0}|\u{feff}|é"

test "any text is either refused at one of its lines, or is a program" (choices: List<u8>) {
  pieces = vocabulary.split('|').list()
  source = choices.map(choice => pieces[choice % pieces.size]).join("")
  bytes = assemble(source) catch e {
    expect 1 <= e.line <= source.lines().size
    return
  }

  expect Program(bytes) succeeds
}
