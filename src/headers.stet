// Parses address lists with Python's email.headerregistry. headers.py answers the port.

pub data Address { display_name: Text, username: Text, domain: Text }

// `:invalid` covers every other defect, and any text that makes the parser raise an exception.
pub type DefectKind = obsolete_syntax | non_ascii_local_part | invalid
pub data Defect { kind: DefectKind, message: Text }

// When there's a defect, the addresses are only the parser's best guess.
pub data Header { addresses: List<Address>, defects: List<Defect> }

pub port Headers {
  // Parses each text as the value of a To header.
  parse(texts: [Text]) readonly within forever -> List<Header>
}
