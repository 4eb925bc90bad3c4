// Joins marked rows, then repeats, then the strongest matches first, then sign-ups, and lists the
// doubtful matches that are left.
import ./contacts { Contacts }
import ./evidence { Evidence, RareLimit }
import ./groups { Groups, Pair, People }
import ./matches { Match }
import ./repeats
import ./sign_ups

pub table Reason    | text: Str {
  too_weak          | "not enough evidence"
  conflicting_names | "the names conflict"
  ambiguous         | "a row matches someone else at least as well"
  chained           | "other rows of these contacts have conflicting names"
}

pub data Doubt { pair: Pair, evidence: Evidence, reason: Reason }
pub data Outcome { contacts: Contacts, doubts: List<Doubt> }

// One end of a firm match, as seen from the other.
data Partner { row: Size, score: Int }

// `repeating` has the labels of the exports that may have a customer on many rows.
pub fn merge(people: People, rare_limit: RareLimit, repeating: [Text] = []) -> Outcome {
  claim fails == groups.are_contradictory(people)
  claim if succeeds { result.contacts.contact_of.size == people.rows.size }
  claim if succeeds {
    groups.follows_marks(people.marks, result.contacts.contact_of)
  }

  claim if succeeds {
    groups.has_only_marked_conflicts(people, result.contacts.contact_of)
  }

  claim if succeeds {
    groups.are_names_held_by_ties(people, result.contacts.contact_of)
  }

  claim if succeeds {
    groups.is_held_by_ties_and_sign_ups(people, result.contacts.contact_of)
  }

  var joined = Groups.new(people), ambiguous = Set<Pair>()
  later_repeats = join_repeats(edit joined, repeating)
  found = matches.find(people.rows, rare_limit, later_repeats)
  partners = firm_partners(found, people.rows.size)
  for each in found {
    Pair { first, second } = each.pair
    if not each.evidence.is_firm() or joined.partition.are_together(first, second) { continue }
    if not joined.can_join([first, second]) { continue }
    if is_ambiguous(each, partners, joined) {
      ambiguous.add(each.pair)
    } else {
      joined.join([first, second])
    }
  }

  sign_ups.place(edit joined)
  contacts = Contacts.of(joined.partition.group_of)
  proof groups.renumbering_keeps_rules(people, contacts.contact_of, joined.partition.group_of)
  Outcome { doubts: doubts_among(contacts, people, found, ambiguous), contacts }
}

// Returns all but the first row of each set that could be joined.
fn join_repeats(edit joined: Groups, repeating: [Text]) -> Set<Size> {
  proved require groups.is_held_together_by_ties(joined.people, joined.partition.group_of)
  claim groups.is_held_together_by_ties(joined.people, joined.partition.group_of)
  claim identical(joined.people, (old joined).people)

  var later = Set<Size>()
  for set in repeats.find(joined.people.rows, repeating) {
    if joined.join(set) { later.extend(set[1..]) }
  }

  later
}

fn firm_partners(found: [Match], row_count: Size) -> List<List<Partner>> {
  var partners = List.filled(row_count, List<Partner>())
  for each in found {
    if not each.evidence.is_firm() { continue }
    score = each.evidence.score()
    partners[each.pair.first].push(Partner { row: each.pair.second, score })
    partners[each.pair.second].push(Partner { row: each.pair.first, score })
  }

  partners
}

// Whether either row's group could just as well join a different person. If J Smith matches both
// John and Jane, only the order of the rows could choose between them, so a reviewer has to.
fn is_ambiguous(proposed: Match, partners: [List<Partner>], joined: Groups) -> Bool {
  Pair { first, second } = proposed.pair
  score = proposed.evidence.score()
  has_rival(first, Partner { row: second, score }, partners, joined)
    or has_rival(second, Partner { row: first, score }, partners, joined)
}

// A rival's match with any row of the group counts. Bob is no rival to Robert for a group that
// already holds both names, since it can take them both.
fn has_rival(row: Size, partner: Partner, partners: [List<Partner>], joined: Groups) -> Bool {
  // Marks can give a group thousands of matches, too many to go through again for each of them.
  if not joined.could_shut_others_out(row, partner.row) { return false }

  group = joined.partition.group_of[row]
  var tried = Set.of([group, joined.partition.group_of[partner.row]])
  for member in joined.partition.members[group] {
    for rival in partners[member] {
      rival_group = joined.partition.group_of[rival.row]
      if rival.score < partner.score or tried.has(rival_group) { continue }
      tried.add(rival_group)
      if joined.can_join([row, rival.row]) and not joined.can_join([row, partner.row, rival.row]) {
        return true
      }
    }
  }

  false
}

// Returns the strongest match between each two contacts, unless a mark has settled the question.
fn doubts_among(
  contacts: Contacts,
  people: People,
  found: [Match],
  ambiguous: Set<Pair>,
) -> List<Doubt> {
  var settled = Set<Pair>()
  for mark in people.marks {
    if mark.answer is not :different { continue }
    settled.add(
      Pair.of(contacts.contact_of[mark.pair.first], contacts.contact_of[mark.pair.second])
    )
  }

  var doubts = List<Doubt>()
  for each in found {
    (a, b) = (contacts.contact_of[each.pair.first], contacts.contact_of[each.pair.second])
    if a == b or settled.has(Pair.of(a, b)) { continue }
    settled.add(Pair.of(a, b))
    reason = if ambiguous.has(each.pair) { :ambiguous } else { reason_for(each) }
    doubts.push(Doubt { pair: each.pair, evidence: each.evidence, reason })
  }

  doubts
}

fn reason_for(unjoined: Match) -> Reason {
  if unjoined.evidence.names is :conflicting { return :conflicting_names }
  if unjoined.evidence.is_firm() { :chained } else { :too_weak }
}
