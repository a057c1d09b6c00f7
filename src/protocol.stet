// The lines that clients send. README.md describes them.
import ./sales { Name, Quantity, Sale, SaleId, Second }

pub const max_line_size = 512

pub type Command = time | sell(id: SaleId, sale: Sale, time: Second?) | void(id: SaleId)

// The name of each case is the word in the reply.
pub type BadLine = unknown_command | bad_arguments

pub fn parse(line: [u8]) -> Command {
  text = line.utf8_lossy()
  words = text.words().list()
  verb = words.first() else fail BadLine.unknown_command
  arguments = words[1..]
  command = match verb {
    "TIME" => parse_time(arguments)
    "SALE" => parse_sale(arguments)
    "VOID" => parse_void(arguments)
    else => fail BadLine.unknown_command
  }

  command else fail BadLine.bad_arguments
}

fn parse_time(arguments: [Str]) -> Command? {
  if arguments.is_empty() { :time } else { none }
}

fn parse_sale(arguments: [Str]) -> Command? {
  [stand, receipt, zone, item, quantity, ..] = arguments else return none
  time: Second? = match arguments[5..] {
    [] => none
    [seconds] => some(try Second.of(try seconds.parse_digits(10)))
    else => return none
  }

  sale = Sale {
    zone: try Name.of(zone),
    item: try Name.of(item),
    quantity: try Quantity.of(try quantity.parse_digits(10)),
  }

  :sell(try parse_id(stand, receipt), sale, time)
}

fn parse_void(arguments: [Str]) -> Command? {
  [stand, receipt] = arguments else return none
  :void(try parse_id(stand, receipt))
}

fn parse_id(stand: Str, receipt: Str) -> SaleId? {
  SaleId { stand: try Name.of(stand), receipt: try Name.of(receipt) }
}
