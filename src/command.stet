// Parses the lines that a client sends.
import ./clock { Millis }

pub type Command = advance(Millis)

// `usage` means that the line names a command, but its arguments are wrong.
pub type BadLine = not_a_command | usage(Text)

pub fn parse(line: [u8]) -> Command {
  text = line.utf8() else fail BadLine.not_a_command
  words = text.words().list()
  match words.first() else "" {
    "advance" => parse_advance(words[1..]) else fail BadLine.usage("advance MS")
    else => fail BadLine.not_a_command
  }
}

fn parse_advance(arguments: [Str]) -> Command? {
  [elapsed] = arguments else return none
  :advance(try parse_millis(elapsed))
}

fn parse_millis(word: Str) -> Millis? { Millis.of(try word.parse_digits(10)) }
