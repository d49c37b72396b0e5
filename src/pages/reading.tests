// Makes a site, and reads its pages as a resident would.
import ../fixtures
import ../folding { Threshold }
import ../money { Usd }
import ../region { Region }

// Returns each file of a region's site, by its path.
pub fn site_of(region: Region, threshold: Threshold = 1) -> Map<Text, Text> {
  var files = Map<Text, Text>()
  fixtures.generate(region, "Receipts", threshold, (path, contents) => {
    expect not files.has(path)
    files[path] = contents
  })

  files
}

pub fn page_at(files: Map<Text, Text>, path: Str) -> Text {
  files.get(path) else panic("no {path}")
}

// Returns each piece of a text that's between these two marks.
pub fn between(text: Str, opening: Str, closing: Str) -> List<Text> {
  text.split_text(opening).list()[1..].map(piece => Text(piece.cut_text(closing).0))
}

// Returns the page that the first link in some HTML leads to. Links start from the site's top.
pub fn page_behind(files: Map<Text, Text>, html: Str) -> Text {
  link = between(html.replace("'", "\""), "href=\"", "\"")[0]
  page_at(files, link.split('/').filter(step => step != "." and step != "..").join("/"))
}

pub fn heading_of(page: Str) -> Text { between(page, "<h1>", "</h1>")[0] }

// Returns the services that a line's page is about. Only a folded line has a heading for each.
pub fn services_on(page: Str) -> List<Text> {
  headings = between(page, "<h2>", "</h2>")
  if headings.is_empty() { [heading_of(page)] } else { headings }
}

// Returns the words of some HTML, with one space between each two.
pub fn words_in(html: Str) -> Text {
  text = between(">{html}<", ">", "<")
    .join(" ")
    .replace("&lt;", "<")
    .replace("&gt;", ">")
    .replace("&#39;", "'")
  text.words().list().join(" ")
}

// Returns the words of each row in a page's table. The last row is the total.
pub fn rows_in(page: Str, caption: Str) -> List<Text> {
  between(page, "<caption>{caption}</caption>", "</table>")
    .flat_map(rows => between(rows, "<tr>", "</tr>"))
    .map(row => words_in(row))
}

pub fn parse_dollars(word: Str) -> Usd {
  Usd.read(word.trim_prefix("$").replace(",", "")) else panic("{word} isn't an amount")
}

// Returns the amount of each table row in some HTML.
pub fn amount_cells(html: Str) -> List<Usd> {
  between(html, "<td>$", "<").map(cell => parse_dollars(cell))
}

// Returns the amounts in a page's table as a reader sees them. The last is the total.
pub fn amounts_in(page: Str, caption: Str) -> List<Usd> {
  amount_cells(between(page, "<caption>{caption}</caption>", "</table>")[0])
}

// Returns the digit in a name such as "Service 3".
pub fn number_after(text: Str, word: Str) -> Int {
  text.split_text("{word} ").list()[1].first_bytes(1).to_int() else panic("no {word} in {text}")
}
