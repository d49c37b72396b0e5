# Notes

## Open questions
None.

## Rules that must always hold
1. My receipt's lines add up to my tax bill, to the cent, however small items were folded.
2. Money that's passed between funds counts as spending only once, where it's finally spent.
3. An earmarked tax goes only to its stated purposes.
4. My receipt has every district that covers my area, and no other.
5. A mistake in the figures is reported, and never published as a receipt.
6. Building the site never leaves half a site, or destroys a file that the program didn't write.
   Litter, and the first two limits of the site's folder below, are the exceptions.
7. Nothing is paid for twice: tied money never exceeds a service's spending, and my general tax pays
   nothing toward a service that's wholly covered.
8. Tied money goes only to its stated purposes, and is counted exactly once.
9. Revenues and `raises` never change a bill's total, and data without them gives the amounts that
   the whole budget does.
10. Just looking at the site's folder never makes my next build fail.
11. The pages are the same, byte for byte, with or without hidden files, and no page of a home or an
    area that I've removed is left behind.
12. Revenues that I saved under a name that starts with "revenue" are used or refused, never passed
    over, unless there's a revenues.csv that can be read.
13. Adding or reordering areas or homes never makes a saved link show another's receipt.

## Limits
Of the data:
- Damage that still leaves valid CSV is published. A file that's cut short can turn 560000 into 560.
  Under `home,value,notes`, the row `A,285,000` is a $285 home. Two stray quotes in `notes` swallow
  the rows between them.
- Two kinds of file are refused with no advice: one whose lines end in CR alone, and one with an
  empty row above its headings, which is said to be missing a column.
- A data file can't be a link to outside the data folder. The message says to edit package.stet, but
  copying the file in is enough.
- Funds that all pay each other are slow to follow, and each tax and tied source is followed on its
  own. With 400 such funds and a grant in each, that takes under a second, and with 1,200 it takes 20.
  A county that pays 800 towns, and is paid by each, takes 33 s to check, or 206 s with 2,400 grants.

Of the pages:
- A build doesn't remember earlier addresses. If "Zone A+" is removed or renamed, and "Zone A-" is
  then the only name like it, that gets the plain `zone-a`, which may once have been the other's.
- A service with under a cent left may show $0.00 left, and still get a share of a general tax.
- A source's amounts are rounded on each service's page, so together they can be a cent or so off
  what was entered. Each service's total is right.

Of the site's folder:
- The program changes nothing but the site's folder. That's checked before the pages are written,
  and again after. A file that's saved there between that last check and the swap is lost, with no
  message. That gap is about a sixth of a large build's time, and more on a slow disk. What's written
  later to a hidden file that was already open is lost too, as with `build data site > site/.log`.
- Any plain file with the name of one of the last build's files is replaced with no message, even a
  volunteer's own style.css or index.html. So is an empty folder that isn't hidden.
- Hidden things are copied at each build, so a large `.git` slows it. A copy has the same bytes,
  permissions and time, to the second. It doesn't keep its owner, group, set-ID bits, hard links or
  extended attributes, so a web server that read `.htpasswd` through its group no longer can.
- The permissions of the site's own folder, and of those that hold pages, can change. With umask 022,
  a site of mode 775 or a receipts/ of mode 700 comes back as 755.
- A socket, such as git's `.git/fsmonitor--daemon.ipc`, stops every build. The message says only that
  the program didn't write it.
- The list of the last build's files is `.tax-receipts-files`. A site that has lost it, as after
  `cp -r site/* copy/`, can't be rebuilt until its pages are removed.
- A build is refused with "access is denied" if the terminal is inside the site, despite rule 10. So
  it is if the folder above the site isn't writable, or if the site belongs to another user.

## Other rules
- Each tax is rounded to the nearest cent, with half a cent rounded up. Its cents are then divided
  among services by largest remainder. A service that gets no cent of a bill isn't on its receipt.
- An earmarked tax is divided among its purposes in proportion to how much of its fund's money
  reaches each. One that reaches none of them is refused, as is any tax that's never spent.
  A share under about 1 in 10^320, at the end of a very long chain of transfers, counts as nothing.
- Tied money is a revenue or a `raises` that's above 0 and has an earmark. Tied sources come off the
  budget one at a time, those that allow the fewest services first, then revenues before taxes, then
  in file order. A service counts once however often it's named, and even if nothing is spent on it.
- A tied source is divided as an earmarked tax is, through what's left at its turn. It comes off the
  spending that it pays for, and off a transfer each time it crosses it, except on trips that circle
  back to its own fund. Every other tax is followed through what's left at the end.
- A tied source that would overdraw anything, or reaches none of its purposes, is refused at its
  line, and later ones aren't tried. So is each other tax that's left nothing to pay for.
- What's left or overdrawn by under half a cent is used up. That's judged to a millionth of a cent.
  Shares have about 15 digits, so near $1 trillion they can be off by a fraction of a cent.
- Such overdrafts are refused if they leave a whole cent that no service's tied money can be rounded
  up to hold, as a $3.01 grant for three $1.00 services does. The source that overdrew the most is
  named.
- If using up crumbs leaves a transfer that leads to no spending, what would cross it is divided as
  the rest of that tax is.
- The tied column of `costs` is rounded by largest remainder, and the earlier service wins a tie. A
  service that's used up shows nothing left, unless the column would then exceed what was entered.
- The pages divide a service's tied money among its funds, and among its sources, in the same way,
  and leave out a source that gets no cent. A transfer's is rounded to the nearest cent.
- Money that's passed to another district's fund is followed to its services, even if that district
  doesn't cover the area. It's shown as the tax of the district that charged it.
- A line's page gives a service's budget for all funds, and says so. In its table of tied money, the
  taxes that the area isn't charged share the last row. Revenues keep their own, whatever their fund.
- A line's page lists at most five routes for each tax and service: those to the funds that spend the
  most of that tax on it, largest first. A count of the rest follows, such as "and 126 more".
- If an earmark's name is both a group and a service in that group, it means just the service. If
  the service is in another group, the earmark is refused.
- A fund is refused if its incoming transfers, revenues and `raises` exceed what it pays out, since
  the rest can't be followed. What it saves has to be entered as a service, such as "Reserves".
- A line is one service, whichever districts pay for it. Lines go from largest to smallest.
- The tiny services of a group share a line. What's still tiny goes on "Everything else", which
  comes last. An item is never folded by itself.
- Two lines may have the same title, as when a service is called "Everything else". Both have the
  right amounts, and the folded one lists what's in it.
- An address has the first 60 bytes of a name's words of a to z and 0 to 9, or else is `page`. If
  different names would share one, or a name has no such word, each gets `--` and 16 hex digits of a
  hash of that name, whatever its capitals and spacing. Areas, homes, funds, taxes and each
  receipt's lines are compared among themselves. Titles that are the same are numbered: `--2`.
- Names match whatever their capitals and spacing, including no-break spaces and invisible marks. A
  cell that has only those is blank.
- A name, a tax, a transfer, a fund's source of revenue or its spending on a service that's entered
  twice is refused, not added up.
- A name that a list would take for several is refused: an area called `*`, or an area, service or
  group called "A; B" when A and B are names too.
- Also refused: an unknown column, an area that no district covers, a district with no tax, a fund
  that pays itself, and a file with no rows, other than transfers.csv and revenues.csv.
- Amounts run from 0 to $1 trillion, and may have a `$`, commas and up to two decimals, so 285.000
  is refused. Rates run from 0 to 1,000 mills, with up to six decimals. All spending, all transfers,
  or all taxes on one home may total up to $1 quadrillion.
- Only the first file with mistakes is reported, in the order of README.md's table. Tied money
  comes off once taxes.csv has been read, so a revenue that overdraws is only reported then.
- Revenues that are misnamed or can't be read are reported before any other fault in the data. With
  no revenues.csv, a data folder that can't be listed is refused too.
- The site's folder can't be a link or be given as `.`, and the folder above it has to exist.
- In the site's folder, a link is someone else's file even if it has a page's name.
- A site's folder that's been given to another group, such as a web server's, is refused with
  "access is denied", since the new folder wouldn't keep that group.
- Litter is a plain file called `.DS_Store`, or `Thumbs.db` or `desktop.ini` in any capitals, that
  isn't in a hidden folder. It goes with the old site, and is never opened.
- Every other hidden file, folder or link stays at its path, even in the folder of a home that's
  been removed. That folder then holds nothing else.
- A hidden thing that can't be kept stops the build with exit code 3, and is named: a pipe, a socket
  or a device, one that can't be read, one that changes while it's being copied, one whose place the
  new site needs, or what a killed build left inside this site (`.partial-tree-of-…`).
- A build also stops with 3 at a folder to be kept that its owner may not read, write or enter, and at
  any other that the builder may not write to, since the old site couldn't then be removed.
