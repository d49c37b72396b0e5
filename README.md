# Local tax receipts

`tax-receipts` builds a static website that shows residents what their property tax buys. It's for
civic volunteers, who enter their districts, tax rates and budgets in spreadsheets. The program
follows each tax through the transfers between public funds to the services that it pays for. It
then writes a receipt for each sample home in each area, with a page that explains every line, tax
and fund.

## Try it
The folder example/ holds a made-up county. With Stet installed, run these from the top of the
project. The first takes a minute or two, since it proves and tests the program before it builds it.

    $ stet release -o out/tax-receipts
    $ out/tax-receipts build example site --title "Alder County Tax Receipts"
    Wrote 12 receipts, in 265 files.

Open site/index.html in a browser, or copy the folder to any web host. Items under 1% of a bill are
folded into groups. `--fold-below 2.5` changes that share, and `--fold-below 0` folds nothing.

Two more commands help you check your figures before you publish. `check` prints each sample bill,
which you can compare with real ones.

    $ out/tax-receipts check example
    Downtown Millbrook, Small condo: $1,996.78
    Downtown Millbrook, Typical house: $4,350.85
    …

`costs` prints figures to compare with the published budget. It says how much of each service is
paid for by [tied money](#tied-money), such as grants and fees, and where each $100 of each tax ends
up.

    $ out/tax-receipts costs example
    …
    Health clinics: $2,600,000.00 spent, $1,700,000.00 tied, $900,000.00 left
    …
    Alder County: Road levy: Road repair $71.64; Bridges $28.36
    …

If the data has mistakes, all three commands report them by file and line, and write nothing.

## Enter your own data
Copy example/, edit its nine files in a spreadsheet, and save them as "CSV UTF-8".

| File | One row for each | Columns | Optional columns |
|-|-|-|-|
| services.csv | thing that residents get | service, group | about |
| funds.csv | public fund | fund | about |
| spending.csv | service that a fund pays for | fund, service, amount | |
| transfers.csv | payment from one fund to another | from, to, amount | |
| revenues.csv | other income of a fund, such as a fee or a grant | source, fund, amount, earmark | about |
| areas.csv | place whose homes pay the same districts | area | about |
| districts.csv | city, county or special district | district, covers | about |
| taxes.csv | tax of a district | district, tax, mills, fund, earmark | exemption, flat, raises, about |
| homes.csv | sample home | home, value | |

- `covers` lists areas with `;` between them, or is `*` for all of them.
- A tax charges `mills` dollars for each $1,000 of a home's assessed `value` above its `exemption`,
  plus any `flat` amount. A rate of 1.2% is 12 mills. It's paid into `fund`.
- `earmark` lists the services or groups that a tax or a revenue is for, with `;` between them.
  Leave it blank for money that may pay for anything. Earmarked money is divided among its purposes
  in proportion to how much of its fund's money reaches each.
- `raises` is what a tax brings in altogether in a year.
- Enter a transfer once, in transfers.csv, and not as spending. Money leaves a fund in proportion to
  its spending and transfers, and funds may pay each other in a circle.
- A fund's incoming transfers, revenues and `raises` together can't exceed what it pays out, since
  the rest couldn't be followed. Enter what it saves as a service, such as "Reserves".
- `about` is shown on the site. Any file may also have a `notes` column, which isn't.

You may leave out revenues.csv. But if there's no revenues.csv to read, and anything in the data
folder has a name that starts with "revenue", in any capitals, every command names it and stops,
before it looks for other faults. That catches `Revenues.csv`, `revenues.csv.csv` and a broken link.
So that it can tell, the folder then has to be one that can be listed. If revenues.csv can be read,
even with only its headings, other files don't matter.

## Tied money
A revenue or a `raises` is *tied* if it's above 0 and has an earmark. It comes off the budget first,
so that residents see what their other taxes really have to pay for. Other revenues and `raises`
change no share.

1. Tied sources come off one at a time, starting with those whose earmarks allow the fewest
   services. A service counts once however often it's named, and even if nothing is spent on it.
   Among equals, revenues go before taxes, each in file order.
2. Each is divided among its purposes through what's left of the budget at its turn. Receipts divide
   a tied tax in that way too.
3. It comes off the spending that it pays for, and off each transfer every time it crosses it,
   except on trips that circle back to its own fund.
4. It's refused at its line if it would overdraw any spending or transfer by half a cent or more, or
   reaches none of its purposes. Later sources then aren't tried.
5. Every other tax is followed through what's left at the end, and is refused at its line if that
   has nothing it may pay for.

In the example, restaurant permits cover the whole $310,000 of inspections, so those are on nobody's
receipt. A state grant pays $1.7M of the clinics' $2.6M, so the county's levy only sees the other
$900,000. The sales taxes have no earmark, so they're shown on their funds' pages and change no
share.

## Build it again
A build replaces the last site whole, along with any edits to its pages. It keeps hidden things such
as `.git`, and refuses a folder that has any other file that it didn't write. Don't save files there
while it runs, since they may be lost.

The exit code is 1 for a mistake in the data, 2 for a wrong command, a file that can't be read or
misnamed revenues, 3 if the site can't be saved, and 101 if what it prints can't be written.

[NOTES.md](NOTES.md) has the finer rules, such as those for rounding, pages' addresses and hidden
things, and the known limits.

## What's proved, and what's only tested
In short, it's proved that a receipt adds up to its bill, has only the taxes of its own area, and
spends each of them once and within its earmark. How much of a tax each service gets, and what the
pages say, are only tested. A proof covers any data that the program loads, and a test covers only
the cases that were tried.

### Proved
The proofs start once a file has been read and split into cells. They stop at the amounts, before
those are printed or put on a page.

- **Bills.** A bill has each tax of the districts that cover its area once, at the amount described
  above, and nothing from any other. There's one district for each row of districts.csv, which
  covers just the areas that it names, and one tax for each row of taxes.csv, with that row's
  district, fund and figures. Taking tied money off changes none of those, so it never changes a
  bill's total.
- **Receipts.** Each tax's payments to services add up to what it charges, and a receipt's lines add
  up to its bill, to the cent. Folding neither hides nor invents a payment, and a line for one
  service or one group has only money that's spent on it.
- **Earmarks.** An earmarked tax pays only for the services and groups that its row names. If a name
  is both a service and a group, it pays only for what's within both.
- **Tied money.** Each tied source is divided only among the services in its earmark. The services'
  tied money adds up to the tied revenues and `raises`, to the cent, and no service has more than is
  spent on it. A tax with no earmark is given no share of a service that's wholly covered.
- **Your files.** `check` and `costs` never write. A build writes nothing if any of the data is
  refused, or if it finds anything in the site's folder but folders, hidden things, and plain files
  whose names are on the list that the last build left. Of what it finds there, it chooses to keep
  everything that's hidden, except that list and litter such as `.DS_Store`, and no old page.

### Only tested
- **Reading the data.** Tests cover reading the files, splitting them into cells, reading numbers,
  matching names and noticing misnamed revenues. They also cover loading every file but
  districts.csv and taxes.csv, finding each kind of mistake, and accepting data that has none.
- **Shares.** How much of a tax each service gets is compared with two models, and with the rule
  that following all of a budget's money gives each service exactly its budget. Tests also check
  that receipts follow those shares, and which items are small enough to be folded.
- **The working of tied money.** What `costs` prints is compared with a model in exact fractions.
  That checks the order of the sources, what each takes off, which service each part counts toward,
  which sources are refused and which cents are rounded up.
- **The pages.** Generated counties are followed from their files to what each page says and links
  to. Other tests check that adding or reordering names never gives a page's address to another.
- **Saving the site.** Tests check that a build finds everything in the folder, tells hidden things,
  litter and its own files apart, and copies what it chose to keep without changing a page. They
  check that it stops at a read-only folder or at a change that's made while it writes, and that it
  leaves the old site or the new one after a crash, a power cut or a failing disk.

It isn't proved that the program never crashes. Overflow and indexes are checked as it runs, and a
failed check stops it with exit code 101.

## Work on the code
Run `stet test --scripts` for the tests, and `stet prove` for the proofs. The data goes through src/
in this order:

1. sheet.stet splits the files into rows, loading.stet reads those, and file_checks.stet judges each
   whole file.
2. flow.stet and tax.stet follow each tax to its services, and tied.stet and costs.stet take tied
   money off.
3. bill.stet and receipt.stet work out what one home pays.
4. reports.stet lays out `check` and `costs`. For `build`, site.stet and pages/ make the pages, and
   publish.stet saves them.

A test makes its county with data_files.tests, or generates one with counties.tests, and reads pages
with pages/reading.tests. The spec functions, such as those in meaning.stet, and the models, such as
test/model.py, repeat the code that they check on purpose. Keep them separate from it.
