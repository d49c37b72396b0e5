// Turns names into the file names of their pages.

// This keeps a file's name well under what any disk allows.
const max_slug_bytes = 60

fn slug_of(name: Str) -> Text {
  var plain = ""
  for byte in name.lower_ascii().bytes {
    plain.push(if byte is 'a'..='z' | '0'..='9' { byte } else { ' ' })
  }

  slug = plain.words().list().join("-").first_bytes(max_slug_bytes).trim_suffix("-")
  if slug.is_empty() { "page" } else { slug }
}

// Returns a different slug for each name. One that's taken gets a number, as in "parks--2", which
// no name gives by itself.
pub fn for_names(names: [Text]) -> List<Text> {
  var uses = Map<Text, Int>()
  names.map(name => {
    slug = slug_of(name)
    edit count = uses.get_or_insert(slug, 0)
    count += 1
    if count == 1 { slug } else { "{slug}--{count}" }
  })
}

expect for_names(["Parks & Rec.", "../parks/rec", "Parks rec 2", "公园"])
  == ["parks-rec", "parks-rec--2", "parks-rec-2", "page"]

test "no two names share a page, and none can leave its folder" (names: List<Text>) {
  slugs = for_names(names + names)
  expect Set.of(slugs).size == 2 * names.size
  expect slugs.all(slug => slug.bytes.all(byte => byte is 'a'..='z' | '0'..='9' | '-'))
}
