fn is_same(kind: Kind, a: Str, b: Str, groups: List<List<Text>> = []) -> Bool {
  synonyms = Synonyms.new(kind, groups)
  synonyms.name(a).matches(synonyms.name(b))
}

test "a company's name may be written in many ways" {
  expect is_same(:company, "Acme", each("ACME Ltd.", " acme, inc ", "The Acme Co", "Acme L.L.C."))
  expect is_same(:company, "Acme", each("Acme & Co. Ltd", "Acme Pty Ltd", "Ａｃｍｅ"))
  expect is_same(:company, "Marks & Spencer", "Marks and Spencer plc")
  expect is_same(:company, "L’Oréal S.A.", "L'Oreal")
  expect is_same(:company, "Wal-Mart", "Walmart")
  expect is_same(:company, "Weiß GmbH", "WEISS")
}

test "companies with similar names are kept apart" {
  expect not is_same(:company, "Acme", each("Acme Foods", "Acne", "Acme 2"))
  expect not is_same(:company, "The Limited", "The Company")
  expect not is_same(:company, "東芝", "東レ")
  expect not is_same(:company, "काम", "कम")
}

test "a title may be written in many ways, but rank counts" {
  expect is_same(:title, "Sr. Front-End Developer", "senior frontend developer")
  expect not is_same(:title, "Senior Developer", each("Developer", "Jr Developer"))
  expect not is_same(:title, "C++ Developer", "C# Developer")
  expect not is_same(:title, "Engineer II", "Engineer III")
}

test "a dot with no space after it still ends a word, and a trademark sign isn't letters" {
  expect is_same(:title, "Sr.Developer", each("Sr. Developer", "Senior Developer"))
  expect is_same(:company, "Acme", each("Acme Co.Ltd", "Acme Pvt.Ltd.", "Acme™", "Acme℠ Inc"))
  expect is_same(:company, "Acme U.S.A.", "Acme USA")
  expect is_same(:company, "A.B.C. S.A.", "ABC")
}

type Word = the | sr | jr | acme | developer | co | ltd

table Mark | written: Str {
  space    | " "
  dot      | "."
  full_dot | ". "
  comma    | ","
  dash     | "-"
  slash    | "/"
  bracket  | " ("
  brand    | "™ "
  circled  | "® "
}

test "the marks between words don't count" (kind: Kind, words: List<(Word, Mark)>) {
  marked = words.map(((word, mark)) => "{word.name}{mark.written}").join("")
  spaced = words.map(((word, _)) => "{word.name} ").join("")
  expect is_same(kind, marked, spaced)
}

test "names in one group match, however they're written" {
  groups: List<List<Text>> = [["Facebook", "Meta Platforms"]]
  expect is_same(:company, "facebook inc", "Meta Platforms, Inc.", groups)
  expect not is_same(:company, "Facebook", "Meta Platforms")
}

test "a name in two groups doesn't join them" {
  groups: List<List<Text>> = [["ABC", "Able Bakery"], ["ABC", "Alpine Bank"]]
  expect is_same(:company, "ABC", each("Able Bakery", "Alpine Bank"), groups)
  expect not is_same(:company, "Able Bakery", "Alpine Bank", groups)
}

test "matching goes both ways" (kind: Kind, a: Text, b: Text, groups: List<List<Text>>) {
  expect is_same(kind, a, a, groups)
  expect is_same(kind, a, b, groups) == is_same(kind, b, a, groups)
}

test "text with no letter or digit is blank" {
  expect is_blank(each("", " \u{a0}", "-", "?"))
  expect not is_blank(each("3", "東", "x"))
}

test "a title is only withheld if the whole of it says so" {
  expect is_withheld(each("#N/A", " Not\u{a0}applicable. ", "[Withheld]", "Ｎ\u{ff0f}Ａ"))
  expect not is_withheld(each("Nanny", "NA Manager", "N/A 2", "None given", "Not", "N/A 部長"))
}
