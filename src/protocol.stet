// The lines that clients send. README.md describes them.
import ./sales { Name, Quantity, Sale, SaleId }

pub const max_line_size = 512

pub type Command = sell(id: SaleId, sale: Sale) | void(id: SaleId)

// The name of each case is the word in the reply.
pub type BadLine = unknown_command | bad_arguments

pub fn parse(line: [u8]) -> Command {
  text = line.utf8_lossy()
  words = text.words().list()
  verb = words.first() else fail BadLine.unknown_command
  arguments = words[1..]
  command = match verb {
    "SALE" => parse_sale(arguments)
    "VOID" => parse_void(arguments)
    else => fail BadLine.unknown_command
  }

  command else fail BadLine.bad_arguments
}

fn parse_sale(arguments: [Str]) -> Command? {
  [stand, receipt, zone, item, quantity] = arguments else return none
  sale = Sale {
    zone: try Name.of(zone),
    item: try Name.of(item),
    quantity: try Quantity.of(try quantity.parse_digits(10)),
  }

  :sell(try parse_id(stand, receipt), sale)
}

fn parse_void(arguments: [Str]) -> Command? {
  [stand, receipt] = arguments else return none
  :void(try parse_id(stand, receipt))
}

fn parse_id(stand: Str, receipt: Str) -> SaleId? {
  SaleId { stand: try Name.of(stand), receipt: try Name.of(receipt) }
}
