// Finds the pairs of rows that have notable evidence, without comparing every row with every other.
import ./evidence { Census, Evidence, Holders, RareLimit }
import ./groups { Pair }
import ./names { Name }
import ./rows { Row }

pub data Match { pair: Pair, evidence: Evidence }

// Returns the strongest matches first, and equally strong ones in the order of their rows.
// `repeats` are left out, since an earlier row stands for each.
pub fn find(rows: [Row], rare_limit: RareLimit, repeats: Set<Size> = Set()) -> List<Match> {
  claim every each in result {
    if each.evidence.is_firm() { groups.is_tie(rows, each.pair) }
  }

  claim every later in 1..result.size {
    result[later - 1].evidence.score() >= result[later].evidence.score()
  }

  census = Census.of(rows, rare_limit, repeats)
  var found = List<Match>()
  for pair in candidates(rows, census) {
    evidence = census.compare(rows[pair.first], rows[pair.second])
    if evidence.is_notable() { found.push(Match { pair, evidence }) }
  }

  found.sort_by(each => (-each.evidence.score(), each.pair.first, each.pair.second))
  found
}

// This relies on the weights: a name is notable alone only if it's rare, and widespread values are
// notable only with the same name, and never firm.
fn candidates(rows: [Row], census: Census) -> Set<Pair> {
  var pairs = Set<Pair>()
  for key, holders in census.names {
    if not key.is_empty() and census.frequency(holders.size) is :rare {
      add_all_pairs(edit pairs, holders)
    }
  }

  add_sharing_pairs(edit pairs, rows, census, census.mailboxes)
  add_sharing_pairs(edit pairs, rows, census, census.phones)
  pairs
}

fn add_sharing_pairs(edit pairs: Set<Pair>, rows: [Row], census: Census, index: Holders) {
  for _, holders in index {
    if census.frequency(holders.size) is :widespread {
      add_namesakes(edit pairs, rows, holders)
    } else {
      add_all_pairs(edit pairs, holders)
    }
  }
}

fn add_all_pairs(edit pairs: Set<Pair>, holders: [Size]) {
  for at, second in holders {
    for first in holders[..at] { pairs.add(Pair { first, second }) }
  }
}

// Pairs each row with the first one of its name. A thousand rows of "Walk-in customer" then give a
// reviewer a thousand pairs, and not half a million.
fn add_namesakes(edit pairs: Set<Pair>, rows: [Row], holders: [Size]) {
  // The same words may make several names, with Mr or Mrs, or Jr or Sr. Each has a first row.
  var firsts_by_words = Map<Text, List<Size>>()
  var firsts_by_contact = Map<(Text, List<Text>), List<Size>>()
  for row in holders {
    (name, contacts) = (rows[row].name, contacts_of(rows[row]))
    edit firsts = firsts_by_words.get_or_insert(name.key(), [])
    if not firsts.any(first => rows[first].name == name) { firsts.push(row) }

    edit alike = firsts_by_contact.get_or_insert((name.key(), contact_keys(rows[row])), [])
    if not alike.any(first => rows[first].name == name and contacts_of(rows[first]) == contacts) {
      alike.push(row)
    }
  }

  // If its Contact Name conflicts with the first row's, a row takes the first with its own, or with
  // none. Trying every other would take a firm's thousand contacts a million steps.
  for row in holders {
    key = rows[row].name.key()
    namesake = find_namesake(rows, row, firsts_by_words[key])
      else find_namesake(rows, row, firsts_by_contact[(key, contact_keys(rows[row]))])
      else find_namesake(rows, row, firsts_by_contact.get((key, [])) else [])
    if namesake is some(first) { pairs.add(Pair.of(first, row)) }
  }
}

fn contacts_of(row: Row) -> List<Name> { row.contact_names.map(each => each.name) }

fn contact_keys(row: Row) -> List<Text> { row.contact_names.map(each => each.name.key()) }

fn find_namesake(rows: [Row], row: Size, firsts: [Size]) -> Size? {
  firsts.first_where(first => first != row and rows[first].compare_names(rows[row]) is :same)
}
