import varied { Candidate, Page }

// Makes candidates from ids such as "a1 a2 b1", most relevant first, with scores of 100, 99 and so
// on. Each one's item is its id.
pub fn ranked(names: Str) -> List<Candidate<Text>> {
  var candidates = List<Candidate<Text>>()
  for id in names.words() { candidates.push(scored(id, F64(100 - candidates.size))) }
  candidates
}

pub fn scored(id: Str, score: F64) -> Candidate<Text> { Candidate { id, score, item: id } }

pub fn ids(page: Page<Text>) -> Text { page.entries.map(entry => entry.id).join(" ") }

pub fn unrelated(_a: Text, _b: Text) -> F64 { 0.0 }

pub fn same_letter(a: Text, b: Text) -> F64 {
  if a[0] == b[0] { 1.0 } else { 0.0 }
}
