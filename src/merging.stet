// Joins the strongest matches first, and lists the doubtful ones that are left.
import ./contacts { Contacts }
import ./evidence { Evidence, RareLimit }
import ./groups { Groups, Pair, People }
import ./matches { Match }

pub table Reason    | text: Str {
  too_weak          | "not enough evidence"
  conflicting_names | "the names conflict"
  chained           | "other rows of these contacts have conflicting names"
}

pub data Doubt { pair: Pair, evidence: Evidence, reason: Reason }
pub data Outcome { contacts: Contacts, doubts: List<Doubt> }

pub fn merge(people: People, rare_limit: RareLimit) -> Outcome {
  found = matches.find(people.rows, rare_limit)
  var joined = Groups.new(people)
  for each in found {
    if each.evidence.is_firm() { joined.join(each.pair) }
  }

  contacts = Contacts.of(joined.group_of)
  Outcome { doubts: doubts_among(contacts, people, found), contacts }
}

// Returns the strongest match between each two contacts, unless a mark has settled the question.
fn doubts_among(contacts: Contacts, people: People, found: [Match]) -> List<Doubt> {
  var settled = Set<Pair>()
  for mark in people.marks {
    settled.add(Pair.of(contacts.contact_of[mark.first], contacts.contact_of[mark.second]))
  }

  var doubts = List<Doubt>()
  for each in found {
    (a, b) = (contacts.contact_of[each.pair.first], contacts.contact_of[each.pair.second])
    if a == b or settled.has(Pair.of(a, b)) { continue }
    settled.add(Pair.of(a, b))
    doubts.push(Doubt { pair: each.pair, evidence: each.evidence, reason: reason_for(each) })
  }

  doubts
}

fn reason_for(unjoined: Match) -> Reason {
  if unjoined.evidence.names is :conflicting { return :conflicting_names }
  if unjoined.evidence.is_firm() { :chained } else { :too_weak }
}
