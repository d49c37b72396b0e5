# Local tax receipts

`tax-receipts` builds a static site that shows residents what their property tax buys. You enter the
districts, their rates and their budgets in spreadsheets. It follows each tax through transfers
between funds to the services that it pays for, and writes a receipt for each sample home in each
area, with a page for every line, tax and fund.

    stet release -o out/tax-receipts
    out/tax-receipts check example
    out/tax-receipts costs example
    out/tax-receipts build example site --title "Alder County Tax Receipts"

`check` reports mistakes by file and line, or else prints each sample bill, to compare with real
ones. `costs` reports the same mistakes, or else prints figures to compare with the published budget:
what's spent, tied and left of each service, and where each $100 of each tax ends up.

`build` writes the site: open site/index.html, or copy the folder to any web host. Items under 1% of
a bill are folded into groups. `--fold-below 2.5` changes that share, and 0 folds nothing.

A page's address comes from its name, as in receipts/north-hills/typical-house/. Names that would
share one, such as "Zone A+" and "Zone A-", and names with no Latin letter or digit, each get a code
that depends on that name alone, as in `zone-a--f25579867817033a`. So adding or reordering areas or
homes never makes a saved link show another's receipt, though it may then lead nowhere.

A build replaces the last one whole, along with any edits to its pages. It refuses a folder that has
any other file in it that isn't hidden, but may lose one that's saved there while it runs. The exit
code is 1 for a mistake in the data, 2 for a wrong command or a file that can't be read, 3 if the
site can't be saved, and 101 if what it prints can't be written.

A file or folder is *hidden* if its name starts with a dot, or is exactly `Thumbs.db` or
`desktop.ini` in any capitals. So is everything inside a hidden folder. Only names below the site's
folder count. Hidden things don't stop a build, and aren't counted or mentioned:
- `.DS_Store`, `Thumbs.db` and `desktop.ini` files are litter, and go with the old site, unless
  they're in a hidden folder.
- The rest, such as `.git` or `.htaccess`, are copied into the new site. If one can't be, as when
  it's unreadable, the build stops rather than lose it (see NOTES.md).
- A read-only folder that's hidden, or has something hidden to keep in it, can't keep its permissions.
  So the build stops with exit code 3, names it, and leaves the site as it was, with nothing beside
  it. Make it writable (`chmod u+rwx`), or move it out of the site.

## The data
Copy example/, which is a made-up county, and edit its nine files. Save them as "CSV UTF-8".

You may leave out revenues.csv. But if there's no revenues.csv to read, and anything in the data
folder has a name that starts with "revenue", in any capitals, every command names it, writes nothing
and exits with 2. That catches `Revenues.csv`, `revenues.csv.csv` and a broken link. If revenues.csv
can be read, even with only its headings, other files don't matter.

| File | One row for each | Columns | Optional columns |
|-|-|-|-|
| services.csv | thing that residents get | service, group | about |
| funds.csv | public fund | fund | about |
| spending.csv | service that a fund pays for | fund, service, amount | |
| transfers.csv | payment from one fund to another | from, to, amount | |
| revenues.csv | other income of a fund, such as a fee or a grant | source, fund, amount, earmark | about |
| areas.csv | place whose homes pay the same districts | area | about |
| districts.csv | city, county or special district | district, covers | about |
| taxes.csv | tax of a district | district, tax, mills, fund, earmark | exemption, flat, raises, about |
| homes.csv | sample home | home, value | |

- `covers` lists areas with `;` between them, or is `*` for all of them.
- A tax charges `mills` dollars for each $1,000 of a home's assessed `value` above its `exemption`,
  plus any `flat` amount. A rate of 1.2% is 12 mills. It's paid into `fund`.
- `earmark` lists the services or groups that a tax or a revenue is for, with `;` between them. Leave
  it blank for money that may pay for anything.
- `raises` is what a tax brings in altogether in a year. A fund's incoming transfers, revenues and
  `raises` together can't exceed what it pays out.
- Enter a transfer once, in transfers.csv, and not as spending. Money leaves a fund in proportion to
  its spending and transfers, and funds may pay each other in a circle.
- `about` is shown on the site. Any file may also have a `notes` column, which isn't.

## Tied money
A revenue or a `raises` is *tied* if it's above 0 and has an earmark. It comes off the budget first,
so that residents see what their other taxes really have to pay for. Other revenues and `raises`
change no share, and none changes a bill's total.

1. Tied sources come off one at a time, starting with those whose earmarks allow the fewest
   services. Among equals, revenues go before taxes, each in file order.
2. Each is divided among its purposes in proportion to how much of its fund's money reaches them,
   through what's left of the budget at its turn. Receipts divide a tied tax in that way too.
3. It comes off the spending that it pays for, and off each transfer every time it crosses it,
   except on trips that circle back to its own fund.
4. It's refused if it would overdraw any spending or transfer, or reaches none of its purposes.
   Anything left or overdrawn by under half a cent is exactly used up, unless those overdrafts make
   a whole cent that no service can hold (see NOTES.md).
5. Every other tax is followed through what's left at the end, and is refused if that has nothing it
   may pay for.

In the example:
- Restaurant permits cover the whole $310,000 of inspections, so those are on nobody's receipt.
- A state grant pays $1.7M of the clinics' $2.6M, so the county's levy only sees the other $900,000.
- The federal grant and the meal sales are each for one service. They come off before the state aid
  and the operating levy, which are for any of the schools' services.
- The fire levy's `raises` is tied to public safety. Part of it crosses the transfer to the
  Emergency Services Fund, and comes off that too.
- The sales taxes and the general levies' `raises` have no earmark. They're shown on their funds'
  pages, and change no share.

## What's proved, and what's tested
These are proved of the bills and receipts that the program works out, for any data that it loads:
- A receipt's lines add up to its bill to the cent, and folding neither hides nor invents a payment.
- A line for one service or one group has only money that's spent on that service or group.
- Each tax on a bill is spent exactly once: its payments to services add up to what it charges.
- An earmarked tax pays only for the services and groups that its row names. If a name is both a
  service and a group, it pays only for what's within both.
- A bill has each tax of the districts that cover its area once, at the amount described above, and
  has no charge or payment from any other. A district covers just the areas that its row names.
- There's one district for each row of districts.csv, and one tax for each row of taxes.csv, with
  that row's district, fund, rate, exemption, flat amount and `raises`. Taking tied money off changes
  none of them, so revenues and `raises` never change a bill's total.

These are proved of tied money, for any data that it loads:
- A service's tied money is never more than all the funds spend on it.
- The services' tied money adds up to the tied revenues and `raises`, to the cent.
- Each tied source is divided only among the services in its earmark. Reading a revenue's row, and
  counting each part toward the right service, are only tested.
- A tax with no earmark is given no share of a service that tied money wholly covers. That receipts
  follow those shares is only tested. A service with under a cent left may show $0.00 left, and
  still get a share.

And these are proved of the commands:
- If any row or file of the data is refused, nothing is written. `check` and `costs` never write.
- A build writes nothing if it finds someone else's file in the site's folder. It accepts only
  folders, hidden things, and plain files whose names are on the list that the last build left.
- Of what it finds there, a build chooses to keep everything that's hidden, except litter and that
  list. It chooses no other file, and so no old page. That what it chose reaches the new site is
  only tested.

Those proofs start once a file has been read and split into cells. They stop at the amounts, before
those are printed or put on a page. These are only tested:
- Reading the files, and telling revenues that are left out from ones that are misnamed or can't be
  read.
- Splitting the files into cells, reading a number, and whether two spellings are the same name.
- Loading every file but districts.csv and taxes.csv, finding each kind of mistake, and accepting
  data that has none.
- How much of a tax each service gets after transfers. That's compared with two models, and with the
  rule that following all of a budget's money gives each service exactly its budget.
- The order of tied sources, how much each takes off each spending and transfer, which are refused,
  and which cents are rounded up. What `costs` prints is compared with a model in fractions.
- Which items are small enough to be folded.
- What the pages say, and their links. Generated counties are followed from their files to the front
  page, the receipts, each charge's working, and the pages of lines, taxes and funds. That
  includes dividing a service's tied money among its funds and its sources, which taxes an area's
  pages name, and which routes they list.
- Each page's address, and that adding or reordering names never gives it to another.
- That a build finds everything in the site's folder, including links and hidden folders, that it
  writes and reads its list of files correctly, and that it looks again once the pages are written.
- Which names are hidden and which are litter, that the copies match, that one that has gone out of
  date stops the build, as does a read-only folder, and that hidden things change no page.
- That a build leaves the old site or the new one after a crash, a power cut or a failing disk.

It isn't proved that the program never crashes. Overflow and indexes are checked as it runs, and a
failed check stops it with exit code 101. NOTES.md lists the known limits.
