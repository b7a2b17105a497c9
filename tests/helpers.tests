import varied { Candidate, Limit, Page, Pin, Preference, Price, Rules, State, next_page }

// Makes candidates from ids such as "a1 a2 b1", most relevant first, with scores of 100, 99 and so
// on. Each one's item is its id.
pub fn ranked(names: Str) -> List<Candidate<Text>> {
  var candidates = List<Candidate<Text>>()
  for id in names.words() { candidates.push(scored(id, F64(100 - candidates.size))) }
  candidates
}

// The id's first character is the seller, and its second, if it has one, is the category.
pub fn scored(id: Str, score: F64) -> Candidate<Text> {
  var candidate = Candidate<Text> { id, score, item: id, groups: [("seller", id[..1])] }
  if id.size > 1 { candidate.groups.push(("category", id[1..2])) }
  candidate
}

pub fn pin(position: Size, id: Str) -> Pin { Pin { position, id } }

pub fn prefer(limit: Limit, price: Price) -> Preference { Preference { limit, price } }

pub fn ids(page: Page<Text>) -> Text { page.entries.map(entry => entry.id).join(" ") }

pub fn unrelated(_a: Text, _b: Text) -> F64 { 0.0 }

pub fn same_letter(a: Text, b: Text) -> F64 {
  if a[0] == b[0] { 1.0 } else { 0.0 }
}

// The ids on all the pages, as in "a1 b1 | a2".
pub fn all_pages(candidates: [Candidate<Text>], rules: Rules) -> Text {
  var pages = List<Text>(), state = State<Text>.new()
  loop {
    page = next_page(candidates, rules, same_letter, state)
    pages.push(ids(page))
    if page.remaining == 0 { return pages.join(" | ") }
    state = page.next
  }
}
