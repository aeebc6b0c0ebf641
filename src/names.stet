// Decides when two company names, or two job titles, mean the same.
//
// Nothing is guessed from likeness. Two names match if they differ only in how they're written, or
// if the client lists them together.
import text_search
import unicode

pub type Kind = company | title

// The groups of names that the client says are interchangeable. Groups aren't chained, or an
// acronym that two companies share would make them one.
pub type Synonyms { kind: Kind, groups_by_key: Map<Text, List<Int>> }

// A name that's ready to compare.
pub type ComparableName { key: Text, groups: List<Int> }

// Whether two names differ only in how they're written, or one of the groups lists both.
pub spec fn mean_the_same(kind: Kind, groups: [List<Text>], a: Str, b: Str) -> Bool {
  opaque
  key_of(kind, a) == key_of(kind, b) or any group in groups {
    lists(kind, group, key_of(kind, a)) and lists(kind, group, key_of(kind, b))
  }
}

spec fn lists(kind: Kind, group: [Text], key: Str) -> Bool {
  any name in group { key_of(kind, name) == key }
}

// Whether these are the positions of just the groups that list the key.
spec fn are_listing(kind: Kind, groups: [List<Text>], positions: [Int], key: Str) -> Bool {
  (every at in positions { 0 <= at < groups.size and lists(kind, groups[at], key) })
    and every at, group in groups {
      if lists(kind, group, key) { positions.has(at) }
    }
}

pub spec fn Synonyms.are_from(self, kind: Kind, groups: [List<Text>]) -> Bool {
  opaque
  @kind == kind and indexes(@groups_by_key, kind, groups, groups.size)
}

// Whether the index has every name of the first `count` groups, and puts none in a wrong group.
spec fn indexes(index: Map<Text, List<Int>>, kind: Kind, groups: [List<Text>], count: Int) -> Bool {
  (every key, positions in index {
    every at in positions { 0 <= at < groups.size and lists(kind, groups[at], key) }
  })
    and every at, group in groups {
      if at < count {
        every name in group { is_indexed(index, key_of(kind, name), at) }
      }
    }
}

spec fn is_indexed(index: Map<Text, List<Int>>, key: Str, group: Int) -> Bool {
  index.get(key) is some(positions) and positions.has(group)
}

pub spec fn ComparableName.stands_for(
  self,
  kind: Kind,
  groups: [List<Text>],
  written: Str,
) -> Bool {
  opaque
  @key == key_of(kind, written) and are_listing(kind, groups, @groups, @key)
}

pub fn Synonyms.new(kind: Kind, groups: [List<Text>]) -> Synonyms {
  claim result.are_from(kind, groups)

  var groups_by_key = Map<Text, List<Int>>()
  for number, group in groups {
    invariant indexes(groups_by_key, kind, groups, number)

    for at, name in group {
      invariant indexes(groups_by_key, kind, groups, number)
      invariant every done in group[..at] { is_indexed(groups_by_key, key_of(kind, done), number) }

      groups_by_key.get_or_insert(key_of(kind, name), []).push(number)
    }
  }

  Synonyms { kind, groups_by_key }
}

pub fn Synonyms.name(self, written: Str) -> ComparableName {
  claim every kind: Kind {
    every groups: List<List<Text>> {
      if @are_from(kind, groups) { result.stands_for(kind, groups, written) }
    }
  }

  key = key_of(@kind, written)
  groups: List<Int> = if @groups_by_key.get(key) is some(found) { found } else { [] }
  ComparableName { key, groups }
}

pub fn ComparableName.matches(self, other: ComparableName) -> Bool {
  @key == other.key or @groups.any(group => other.groups.has(group))
}

pub proof fn matches_mean_the_same(
  kind: Kind,
  groups: [List<Text>],
  a: ComparableName,
  first: Str,
  b: ComparableName,
  second: Str,
) {
  claim if a.stands_for(kind, groups, first) and b.stands_for(kind, groups, second) {
    a.matches(b) == mean_the_same(kind, groups, first, second)
  }
}

// Whether the text names nothing, as "" and "-" don't.
pub fn is_blank(written: Str) -> Bool { not written.char_list().any(c => is_letter_or_digit(c)) }

const withheld_titles: List<Text> = [
  "na", "none", "unknown", "notgiven", "notprovided", "notdisclosed", "notavailable",
  "notapplicable", "withheld", "confidential",
]

// Whether the whole of a title only says that none is given. Unlike in a name, no mark counts, so
// a spreadsheet's "#N/A" is one.
pub fn is_withheld(title: Str) -> Bool {
  letters = unicode.split_where(folded(title), c => not is_letter_or_digit(c))
  withheld_titles.has(letters.join(""))
}

fn is_letter_or_digit(c: Char) -> Bool { unicode.is_letter(c) or unicode.is_digit(c) }

const legal_forms: List<Text> = [
  "ag", "bv", "co", "company", "corp", "corporation", "gmbh", "inc", "incorporated", "limited",
  "llc", "llp", "lp", "ltd", "nv", "plc", "pte", "pty", "pvt", "sa", "sarl",
]

// Words are joined without spaces, so that "Front-end" matches "Frontend".
fn key_of(kind: Kind, written: Str) -> Text {
  words = words_of(written)
  match kind {
    :company => without_legal_form(words).join("")
    :title => words.map(word => in_full(word)).join("")
  }
}

// Leaves at least one word, since a company may be called "The Limited".
fn without_legal_form(take words: List<Text>) -> List<Text> {
  if words.size > 1 and words[0] == "the" { _ = words.remove(0) }
  while words.size > 1 and legal_forms.has(words[words.size - 1]) {
    _ = words.pop()
    if words.size > 1 and words[words.size - 1] == "and" { _ = words.pop() }
  }

  words
}

fn in_full(word: Str) -> Text {
  match word {
    "sr" | "snr" => "senior"
    "jr" | "jnr" => "junior"
    else => word
  }
}

// A trademark sign has to go first, or it would be spelled out as letters.
fn folded(written: Str) -> Text {
  text_search.fold(unicode.nfkc(written.replace("™", " ").replace("℠", " ")))
}

fn words_of(written: Str) -> List<Text> {
  plain = folded(written).replace("&", " and ")
  unicode.split_where(plain, c => c != '.' and not is_in_word(c)).flat_map(run => between_dots(run))
}

// A dot ends a word, as in "Sr.Developer", but initials such as "L.L.C." are one word.
fn between_dots(run: Str) -> List<Text> {
  var words = List<Text>(), follows_initial = false
  for piece in run.split('.') {
    if piece.is_empty() { continue }
    is_initial = piece.char_count() == 1
    if is_initial and follows_initial {
      words[words.size - 1].add(piece)
    } else {
      words.push(piece)
    }

    follows_initial = is_initial
  }

  words
}

// Marks are vowels in many scripts, and + and # tell "C++ Developer" from "C# Developer".
fn is_in_word(c: Char) -> Bool {
  is_letter_or_digit(c) or unicode.category(c) is :nonspacing_mark | :spacing_mark or c is '+' | '#'
}
