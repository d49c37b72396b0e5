# Notes

## Open questions
- **May a receipt show money that ends up with a district that doesn't cover the area?** A county
  may pass part of its tax to a city's fund. We follow that money to the city's service, and show
  it as the county's tax. Only the districts that cover the area charge anything, or are listed.
- **Should an earmarked tax displace other taxes in a fund that they share?** If a library levy is
  paid into a general fund, we show the levy only on libraries, and still spread the general tax
  over that fund's whole budget, libraries included. To do otherwise we'd need what each tax raises
  in all, which the spec doesn't have volunteers enter. Giving the levy and its spending a fund of
  their own avoids the question. For example, a fund spends $80 on police and $20 on books, from an
  $80 general tax and a $20 library levy. The receipt shows $64 for police and $36 for books.
- **May the program write beside the site's folder, so that it never loses a file?** The folder is
  checked before the pages are written, and again after. A file that's saved there between that
  last check and the swap is lost, with no message. That gap is about a sixth of a large
  build's time, and more on a slow disk. To prevent it, we'd have to keep the old site beside
  the new one and remove only its own files. That needs `may edit anything` in package.stet, which
  today lets the program change nothing but the site.
- **Should a page that someone edited or replaced stop the build?** Any plain file with the name of
  one of the last build's files is replaced with no message, even a volunteer's own style.css or
  index.html. So is an empty folder. We could record each file's checksum and refuse if it changed,
  but then anything that touches the pages, such as a minifier, would stop every later build.
- **Should two lines of a receipt be allowed the same title?** A service or a group may be called
  "Everything else", and a folded group may have the name of another group's service. Both lines
  have the right amounts, and the folded one lists what's in it. We could refuse such names.

## Rules that must always hold
1. My receipt's lines add up to my tax bill, to the cent, however small items were folded.
2. Money that's passed between funds counts as spending only once, where it's finally spent.
3. An earmarked tax goes only to its stated purposes.
4. My receipt has every district that covers my area, and no other.
5. A mistake in the figures is reported, and never published as a receipt.
6. Building the site never leaves half a site, or destroys a file that the program didn't write.
   The two questions above about the site's folder give the exceptions.

## Other rules
- Each tax is rounded to the nearest cent, with half a cent rounded up. Its cents are then divided
  among services by largest remainder. A service that gets no cent of a bill isn't on its receipt.
- An earmarked tax is divided among its purposes in proportion to how much of its fund's money
  reaches each. One that reaches none of them is refused, as is any tax that's never spent.
  A share under about 1 in 10^320, at the end of a very long chain of transfers, counts as nothing.
- If an earmark's name is both a group and a service in that group, it means just the service. If
  the service is in another group, the earmark is refused.
- A fund that's passed more than it pays out is refused, since the rest can't be followed. What it
  saves has to be entered as a service, such as "Reserves".
- A line is one service, whichever districts pay for it. Lines go from largest to smallest.
- The tiny services of a group share a line. What's still tiny goes on "Everything else", which
  comes last. An item is never folded by itself.
- Names match whatever their capitals and spacing, including no-break spaces and invisible marks. A
  cell that has only those is blank.
- A name, a tax, a transfer or a fund's spending on a service that's entered twice is refused, not
  added up.
- A name that a list would take for several is refused: an area called `*`, or an area, service or
  group called "A; B" when A and B are names too.
- Also refused: an unknown column, an area that no district covers, a district with no tax, a fund
  that pays itself, and a file with no rows, other than transfers.csv.
- Amounts run from 0 to $1 trillion, and may have a `$`, commas and up to two decimals, so 285.000
  is refused. Rates run from 0 to 1,000 mills, with up to six decimals. All spending, all transfers,
  or all taxes on one home may total up to $1 quadrillion.
- Only the first file with mistakes is reported, in the order of README.md's table.
- The site's folder can't be a link or be given as `.`, and the folder above it has to exist.
- In the site's folder, a link is someone else's file even if it has a page's name.
- A site's folder that's been given to another group, such as a web server's, is refused with
  "access is denied", since the new folder wouldn't keep that group.
