# Notes

## Open questions
- **May a receipt show money that ends up with a district that doesn't cover the area?** A county
  may pass part of its tax to a city's fund. We follow that money to the city's service, and show
  it as the county's tax. Only the districts that cover the area charge anything, or are listed.
- **Should an earmarked tax displace other taxes in a fund that they share?** If a library levy is
  paid into a general fund, we show the levy only on libraries, and still spread the general tax
  over that fund's whole budget, libraries included. To do otherwise we'd need what each tax raises
  in all, which the spec doesn't have volunteers enter. Giving the levy and its spending a fund of
  their own avoids the question.

## Rules that must always hold
1. My receipt's lines add up to my tax bill, to the cent, however small items were folded.
2. Money that's passed between funds counts as spending only once, where it's finally spent.
3. An earmarked tax goes only to its stated purposes.
4. My receipt has every district that covers my area, and no other.
5. A mistake in the figures is reported, and never published as a receipt.
6. Building the site never destroys a file that the program didn't write, or leaves half a site.

## Other rules
- Each tax is rounded to the nearest cent, with half a cent rounded up. Its cents are then divided
  among services by largest remainder. A service that gets no cent of a bill isn't on its receipt.
- An earmarked tax is divided among its purposes in proportion to how much of its fund's money
  reaches each. One that reaches none of them is refused, as is any tax that's never spent.
  A share under about 1 in 10^320, at the end of a very long chain of transfers, counts as nothing.
- If an earmark's name is both a group and a service in that group, it means just the service. If
  the service is in another group, the earmark is refused.
- A fund that's passed more than it pays out is refused, since the rest can't be followed. What it
  saves has to be entered as a service, such as "Reserves".
- A line is one service, whichever districts pay for it. Lines go from largest to smallest.
- The tiny services of a group share a line. What's still tiny goes on "Everything else", which comes
  last. An item is never folded by itself.
- Names match whatever their capitals and spacing, including no-break spaces and invisible marks. A
  cell that has only those is blank.
- A name, a tax, a transfer or a fund's spending on a service that's entered twice is refused, not
  added up.
- A name that a list would take for several is refused: an area called `*`, or an area, service or
  group called "A; B" when A and B are names too.
- Also refused: an unknown column, an area that no district covers, a district with no tax, a fund
  that pays itself, and a file with no rows, other than transfers.csv.
- Amounts run from 0 to $1 trillion, and may have a `$`, commas and up to two decimals, so 285.000 is
  refused. Rates run from 0 to 1,000 mills, with up to six decimals. All spending, all transfers, or
  all taxes on one home may total up to $1 quadrillion.
- Only the first file with mistakes is reported, in the order of README.md's table.
- The site's folder can't be a link or be given as `.`, and the folder above it has to exist.
- In the site's folder, a link is someone else's file even if it has a page's name. An empty folder
  isn't a file, and goes with the old site.
- The site's folder is checked before the pages are written, and again just before it's replaced. A
  file that's saved there in the moment between that last check and the swap would still be lost.
