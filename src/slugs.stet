// Turns names into the file names of their pages. Residents save and share those, so one name's
// mustn't pass to another when names are added or moved.
import codec
import sha256
import ./sheet

// This keeps a file's name well under what any disk allows.
const max_slug_bytes = 60

// Of a million names that are alike, the chance that any two share this much of a hash is under 1
// in 30 million.
const hash_bytes = 8

fn is_plain(byte: u8) -> Bool { byte is 'a'..='z' | 'A'..='Z' | '0'..='9' }

fn slug_of(name: Str) -> Text {
  var plain = ""
  for byte in name.lower_ascii().bytes {
    plain.push(if is_plain(byte) { byte } else { ' ' })
  }

  slug = plain.words().list().join("-").first_bytes(max_slug_bytes).trim_suffix("-")
  if slug.is_empty() { "page" } else { slug }
}

// This is the same for every spelling of a name. `slug_of` never gives two dashes in a row.
fn hashed_slug_of(name: Str) -> Text {
  key = sheet.key_of(name)
  "{slug_of(key)}--{codec.hex(sha256.sha256(key)[..hash_bytes])}"
}

// Returns a different slug for each name. If several names would share one, none of them gets it.
// Only a name that's repeated gets a number, as in "parks--2".
pub fn for_names(names: [Text]) -> List<Text> {
  plain = names.map(name => slug_of(name))
  var first_names = Map<Text, Text>(), contested = Set<Text>()
  for at, name in names {
    if first_names.get_or_insert(plain[at], name) != name { _ = contested.add(plain[at]) }
  }

  var uses = Map<Text, Int>()
  List.filled_by(names.size, at => {
    is_telling = names[at].bytes.any(is_plain) and not contested.has(plain[at])
    slug = if is_telling { plain[at] } else { hashed_slug_of(names[at]) }
    edit count = uses.get_or_insert(slug, 0)
    count += 1
    if count == 1 { slug } else { "{slug}--{count}" }
  })
}

// Changing any of these would break links that people have saved.
expect for_names(["Parks & Rec.", "../parks/rec", "Parks rec 2", "公园"]) == [
  "parks-rec--45a0c12ef301b0e0", "parks-rec--529903f988135815", "parks-rec-2",
  "page--e852dca995be4432",
]

expect for_names(["公园"]) == ["page--e852dca995be4432"]
expect for_names(["Page", "Other", "Other"]) == ["page", "other", "other--2"]
expect for_names(["Page", "公园"]) == ["page--3660315a9af3df25", "page--e852dca995be4432"]

test "a hashed slug is the same whatever the name's capitals and spacing" {
  expect for_names([
    each("Zone A+", "ZONE  a+", "zone\u{a0}A+", "Zo\u{ad}ne A+"),
    "Zone A-",
    "Zo-ne A",
  ])[0] == "zone-a--f25579867817033a"
  expect for_names([each("Южный Берег", "ЮЖНЫЙ  берег")]) == ["page--5e950cf8cc9be444"]
}

test "no two names share a page, and none can leave its folder" (names: List<Text>) {
  slugs = for_names(names + names)
  expect Set.of(slugs).size == 2 * names.size
  expect slugs.all(slug => slug.bytes.all(byte => byte is 'a'..='z' | '0'..='9' | '-'))
}
