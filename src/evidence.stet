// Weighs what two rows have in common.
import ./comparing { Agreement }
import ./rows { Row }

// What a match is worth, by how many rows hold the value.
pub table Frequency | same_name: Int | similar_name: Int | mailbox: Int | phone: Int {
  rare              | 50             | 20                | 45           | 40
  common            | 40             | 15                | 25           | 15
  widespread        | 35             | 10                | 10           | 10
}

const firm_score = 80
const doubtful_score = 45

// The most rows that may hold a value before it's discounted.
pub type RareLimit = Int where 2 <= it

// The rows that hold each value, in order.
pub type Holders = Map<Text, List<Size>>

pub type Census {
  rare_limit: RareLimit,
  pub readonly names: Holders = Map(),
  pub readonly mailboxes: Holders = Map(),
  pub readonly phones: Holders = Map(),
}

// `repeats` aren't counted, since an earlier row stands for each.
pub fn Census.of(rows: [Row], rare_limit: RareLimit, repeats: Set<Size> = Set()) -> Census {
  var census = Census { rare_limit }
  for index, row in rows {
    if repeats.has(index) { continue }
    census.names.get_or_insert(row.name.key(), []).push(index)
    for key in row.mailboxes { census.mailboxes.get_or_insert(key, []).push(index) }
    for key in row.phones { census.phones.get_or_insert(key, []).push(index) }
  }

  census
}

pub fn Census.frequency(self, holders: Int) -> Frequency {
  if holders <= @rare_limit {
    :rare
  } else if holders.ceil_div(3) <= @rare_limit {
    :common
  } else {
    :widespread
  }
}

// A mailbox or a phone number that both rows have.
pub data SharedValue { key: Text, holders: Int, frequency: Frequency }

pub data Evidence {
  names: Agreement,
  is_one_word: Bool,  // Whether either name is.
  name_frequency: Frequency,
  mailbox: SharedValue?,
  phone: SharedValue?,
}

// Only the rarest shared mailbox and number count, so two role mailboxes are no better than one.
pub fn Census.compare(self, a: Row, b: Row) -> Evidence {
  claim result.names == a.compare_names(b)
  claim (result.mailbox is not none) == a.mailboxes.any(key => b.mailboxes.has(key))
  claim (result.phone is not none) == a.phones.any(key => b.phones.has(key))

  name_holders = max(count_holders(@names, a.name.key()), count_holders(@names, b.name.key()))
  Evidence {
    names: a.compare_names(b),
    is_one_word: a.name.is_one_word() or b.name.is_one_word(),
    name_frequency: @frequency(name_holders),
    mailbox: @rarest_shared(a.mailboxes, b.mailboxes, @mailboxes),
    phone: @rarest_shared(a.phones, b.phones, @phones),
  }
}

fn Census.rarest_shared(self, a: [Text], b: [Text], index: Holders) -> SharedValue? {
  claim (result is not none) == a.any(key => b.has(key))

  shared = a.filter(key => b.has(key))
  rarest = try shared.min_by(key => count_holders(index, key))
  holders = count_holders(index, rarest)
  SharedValue { key: rarest, holders, frequency: @frequency(holders) }
}

fn count_holders(index: Holders, key: Str) -> Int {
  (index.get(key) else panic("the census has counted every value")).size
}

pub fn Evidence.score(self) -> Int {
  for_names = match @names {
    :same => @name_frequency.same_name
    :similar => @name_frequency.similar_name
    :unknown | :conflicting => 0
  }

  for_names + (@mailbox?.frequency.mailbox else 0) + (@phone?.frequency.phone else 0)
}

// Whether the rows may be merged.
pub fn Evidence.is_firm(self) -> Bool {
  // Whatever the weights are, it takes two kinds of evidence, and three for names that differ.
  claim if result { @mailbox is not none or @phone is not none }
  claim if result and @names is not :same { @mailbox is not none and @phone is not none }
  claim if result and @is_one_word { @mailbox is not none and @phone is not none }
  claim if @names is :conflicting { not result }

  // The same name with a rare mailbox is always enough, unless it's one word.
  claim if @names is :same and @mailbox is some(shared) and shared.frequency is :rare {
    result == (not @is_one_word or @phone is not none)
  }

  if @is_one_word and (@mailbox is none or @phone is none) { return false }
  @names is not :conflicting and @score() >= firm_score
}

// Whether a person should look at the rows, if they aren't merged.
pub fn Evidence.is_notable(self) -> Bool {
  claim if @is_firm() { result }

  @score() >= doubtful_score
}
