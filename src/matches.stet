// Finds the pairs of rows that have notable evidence, without comparing every row with every other.
import ./evidence { Census, Evidence, Holders, RareLimit }
import ./groups { Pair }
import ./namesakes
import ./rows { Row }

pub data Match { pair: Pair, evidence: Evidence }

// Returns the strongest matches first, and equally strong ones in the order of their rows.
// `repeats` are left out, since an earlier row stands for each.
pub fn find(rows: [Row], rare_limit: RareLimit, repeats: Set<Size> = Set()) -> List<Match> {
  claim every each in result {
    if each.evidence.is_firm() { groups.is_tie(rows, each.pair) }
  }

  claim every later in 1..result.size {
    result[later - 1].evidence.score() >= result[later].evidence.score()
  }

  census = Census.of(rows, rare_limit, repeats)
  var found = List<Match>()
  for pair in candidates(rows, census) {
    evidence = census.compare(rows[pair.first], rows[pair.second])
    if evidence.is_notable() { found.push(Match { pair, evidence }) }
  }

  found.sort_by(each => (-each.evidence.score(), each.pair.first, each.pair.second))
  found
}

// This relies on the weights: a name is notable alone only if it's rare, and widespread values are
// notable only with the same name, and never firm.
fn candidates(rows: [Row], census: Census) -> Set<Pair> {
  var pairs = Set<Pair>()
  for key, holders in census.names {
    if not key.is_empty() and census.frequency(holders.size) is :rare {
      add_all_pairs(edit pairs, holders)
    }
  }

  add_sharing_pairs(edit pairs, rows, census, census.mailboxes)
  add_sharing_pairs(edit pairs, rows, census, census.phones)
  pairs
}

fn add_sharing_pairs(edit pairs: Set<Pair>, rows: [Row], census: Census, index: Holders) {
  for _, holders in index {
    if census.frequency(holders.size) is :widespread {
      namesakes.add_pairs(edit pairs, rows, holders)
    } else {
      add_all_pairs(edit pairs, holders)
    }
  }
}

fn add_all_pairs(edit pairs: Set<Pair>, holders: [Size]) {
  for at, second in holders {
    for first in holders[..at] { pairs.add(Pair { first, second }) }
  }
}
