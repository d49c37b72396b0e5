import ../data_files { small_county, tied_county }
import ./reading { page_at, site_of, words_in }

test "how it works explains tied money, and says how much there is" {
  words = words_in(page_at(site_of(tied_county().load()), "how-it-works.html"))
  expect words.contains("Tied money comes off first")
    and words.contains("have $60.02 of tied money")
}

test "the total of the budgets leaves out transfers" {
  page = page_at(site_of(small_county().load()), "how-it-works.html")
  expect page.contains("spend $130. They also pass $20")
}
