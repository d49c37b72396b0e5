// Tests the pages' addresses, and the links between them.
import random
import ../counties { County }
import ../data_files { small_county, town }
import ../fixtures { BudgetEntry, TaxingDistrict, region_with_home }
import ../money { Amount }
import ../sheet
import ./reading { between, heading_of, page_behind, site_of }

test "every link leads to a page of the site" (
  entries: List<BudgetEntry>,
  districts: List<TaxingDistrict>,
  value: Amount,
) {
  files = site_of(region_with_home(entries, districts, value))
  for path, contents in files {
    for link in between(contents.replace("'", "\""), "href=\"", "\"") {
      var target = path.split('/').list()
      _ = target.pop()
      for step in link.split('/') {
        if step == ".." {
          expect target.pop() is not none
        } else if step != "." {
          target.push(step)
        }
      }

      expect files.has(target.join("/"))
    }
  }
}

test "a link to a tax, a fund, a line or a receipt has the heading of the page that it leads to" (
  seed: u32,
  threshold: Threshold,
) {
  county = counties.generate(seed)
  files = site_of(county.files().load(), threshold)
  for path, contents in files {
    if path == "index.html" or path == "style.css" { continue }
    for link in between(between(contents, "<main>", "</main>")[0], "<a ", "</a>") {
      expect heading_of(page_behind(files, link)) == link.cut('>').1
    }
  }
}

// Returns the heading at each receipt's address, if the small county has these areas and homes.
fn receipt_headings(areas: [Text], homes: [Text]) -> Map<Text, Text> {
  county = small_county()
    .with_rows(:areas, areas.join("\n"))
    .with_rows(:districts, "County,*\nCity,*")
    .with_rows(:homes, homes.map(home => "{home},100000").join("\n"))
  files = site_of(county.load())
  Map.of_pairs(files.filter_map((path, page) => if path.ends_with("/index.html") {
    (path, heading_of(page))
  } else {
    none
  }))
}

test "an area keeps its address when the areas are reordered, or one is added above them" {
  areas: List<Text> = ["北区", "南区", "Zone A+", "Zone A-", "Center"]
  before = receipt_headings(areas, ["House"])
  expect before.size == 5
  expect before.get("receipts/center/house/index.html") == "House in Center"

  after = receipt_headings(each(areas.reversed(), ["西区"] + areas), ["House"])
  for path, heading in before { expect after.get(path) == heading }
}

// Names that are made of these often come out alike in an address, or have nothing to put in one.
const name_pieces: List<Text> = [
  "a",
  "B",
  "2",
  " ",
  "+",
  "--",
  "北",
  "南",
  "é",
  "e\u{301}",
  "\u{200b}",
  "page",
  "long".repeat(15),
]

type Piece = Int where 0 <= it < 13
type Spelling = List<Piece> where 1 <= it.size <= 3
type Spellings = List<Spelling> where it.size <= 5

// Leaves out what the program refuses: a name that's blank, or is listed twice.
fn names_from(spellings: [Spelling]) -> List<Text> {
  var keys = Set.of(List<Text>.filled(1, ""))
  (spellings.map(pieces => pieces.map(piece => name_pieces[piece]).join("")) + ["A"]).filter(
    name => keys.add(sheet.key_of(name))
  )
}

test "adding or reordering areas or homes never makes a saved link show another's receipt" (
  areas: Spellings,
  homes: Spellings,
  seed: u32,
) {
  var rng = random.new(seed), area_names = names_from(areas), home_names = names_from(homes)
  saved = receipt_headings(
    area_names[..1 + rng.below(area_names.size)],
    home_names[..1 + rng.below(home_names.size)],
  )

  rng.shuffle(edit area_names)
  rng.shuffle(edit home_names)
  now = receipt_headings(area_names, home_names)
  expect now.size == area_names.size * home_names.size
  for path, heading in saved {
    if now.get(path) is some(shown) { expect shown == heading }
  }
}

// Each name is a fund, a tax and a service. Returns the heading of each page.
fn headings_with_a_fund_for_each(names: [Text]) -> Map<Text, Text> {
  county = town()
    .with_rows(:services, names.map(name => "{name},All").join("\n"))
    .with_rows(:funds, names.join("\n"))
    .with_rows(:spending, names.map(name => "{name},{name},1").join("\n"))
    .with_rows(:districts, "市,*")
    .with_rows(:taxes, names.map(name => "市,{name},1,{name},,").join("\n"))
  files = site_of(county.load())
  Map.of_pairs(files.filter_map((path, page) => (path, try between(page, "<h1>", "</h1>").first())))
}

test "funds, taxes and lines keep their addresses in any order" (spellings: Spellings, seed: u32) {
  var rng = random.new(seed), names = names_from(spellings)
  before = headings_with_a_fund_for_each(names)
  rng.shuffle(edit names)
  expect headings_with_a_fund_for_each(names) == before
}
