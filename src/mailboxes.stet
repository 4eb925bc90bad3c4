// Decides which of the mailboxes that Python has parsed can be trusted as evidence.
import unicode
import ./headers { Address, Header }

// `key` is the address in the form that's compared.
pub data Mailbox { key: Text, display_name: Text }

pub type Reading = usable(List<Mailbox>) | unusable(Text)

// Splits a cell at the semicolons and line breaks that exports put between mailboxes, which a mail
// header doesn't allow. Commas are left to the parser.
pub fn split_cell(cell: Str) -> List<Text> {
  var pieces = List<Text>(), start = 0, is_quoted = false
  for at, byte in cell.bytes {
    if byte == '"' { is_quoted = not is_quoted }
    if byte is ';' | '\r' | '\n' and not is_quoted {
      pieces.push(unicode.trim(cell[start..at]))
      start = at + 1
    }
  }

  pieces.push(unicode.trim(cell[start..]))
  pieces.filter(piece => not piece.is_empty())
}

pub fn interpret(header: Header) -> Reading {
  // The parser's guess at a damaged address, which may be someone else's, is never evidence.
  claim if header.defects.any(defect => defect.kind is :invalid) { result is :unusable(_) }

  if header.defects.first_where(defect => defect.kind is :invalid) is some(defect) {
    return :unusable(defect.message)
  }

  is_incomplete = header.addresses.any(each => each.username.is_empty() or each.domain.is_empty())
  if header.addresses.is_empty() or is_incomplete { return :unusable("no complete address") }

  // Dots and +tags are kept, since only some hosts ignore them.
  :usable(header.addresses.map(address => Mailbox {
    key: unicode.lower(unicode.nfc("{address.username}@{address.domain}")),
    display_name: display_name_of(address),
  }))
}

pub fn display_name_of(address: Address) -> Text { unicode.trim(address.display_name) }
