import varied { Candidate, Demotion, Limit, Page, Pin, Preference, Price, Rules, next_page }

// Makes candidates from ids such as "a1 a2 b1", most relevant first, with scores of 100, 99 and so
// on. Each one's item is its id.
pub fn ranked(names: Str) -> List<Candidate<Text>> {
  var candidates = List<Candidate<Text>>()
  for id in names.words() { candidates.push(scored(id, F64(100 - candidates.size))) }
  candidates
}

// The id's first character is the seller, and its second, if it has one, is the category.
pub fn scored(id: Str, score: F64) -> Candidate<Text> {
  var candidate = Candidate<Text> { id, score, item: id, groups: [("seller", id[..1])] }
  if id.size > 1 { candidate.groups.push(("category", id[1..2])) }
  candidate
}

pub fn pin(position: Size, id: Str) -> Pin { Pin { position, id } }

pub fn prefer(limit: Limit, price: Price) -> Preference { Preference { limit, price } }

pub fn ids(page: Page<Text>) -> Text { page.entries.map(entry => entry.id).join(" ") }

pub fn unrelated(_a: Text, _b: Text) -> F64 { 0.0 }

pub fn same_letter(a: Text, b: Text) -> F64 {
  if a[0] == b[0] { 1.0 } else { 0.0 }
}

// Every page, from the first until nothing remains.
pub fn read_to_end<Item: Owned + Copy>(
  candidates: [Candidate<Item>],
  rules: Rules,
  likeness: fn(Item, Item) -> F64,
) -> List<Page<Item>> {
  var pages: List<Page<Item>> = [next_page(candidates, rules, likeness)]
  while pages[pages.size - 1].remaining > 0 {
    pages.push(next_page(candidates, rules, likeness, pages[pages.size - 1].next))
  }

  pages
}

// The ids on all the pages, as in "a1 b1 | a2".
pub fn all_pages(candidates: [Candidate<Text>], rules: Rules) -> Text {
  read_to_end(candidates, rules, same_letter).map(ids).join(" | ")
}

// Makes candidates from ids and scores, such as "a1 90, b1 80".
pub fn search(listing: Str) -> List<Candidate<Text>> {
  listing.split_text(", ").map(item => {
    [id, score] = item.words().list() else panic("an item is an id and a score")
    scored(id, score.to_float() else panic("a score is a number"))
  })
}

// A page's ids, and then a line for each concession, demotion and breach.
pub fn describe(page: Page<Text>) -> List<Text> {
  var lines: List<Text> = [ids(page)]
  for over in page.concessions {
    lines.push("{over.id} at {over.position} is over by {over.amount} ({over.group})")
  }

  lines.append(page.demotions.map(describe_demotion))
  for breach in page.breaches { lines.push("{breach.id} breaks {breach.limit}") }
  lines
}

pub fn describe_demotion(demotion: Demotion) -> Text {
  reasons = demotion.reasons.map(reason => "{reason}").join(", ")
  "{demotion.id} from {demotion.position} {reasons}"
}

// The pages have the same entries and reports. Their states may differ in what came before.
pub fn expect_same(a: Page<Int>, b: Page<Int>) {
  expect a.entries == b.entries and a.remaining == b.remaining
  expect a.demotions == b.demotions and a.missed_pins == b.missed_pins
  expect a.breaches == b.breaches and a.concessions == b.concessions
}
