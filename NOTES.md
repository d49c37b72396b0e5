# Notes

## Rules that must always hold
1. My receipt's lines add up to my tax bill, to the cent, however small items were folded.
2. My receipt has every district that covers my area, and no other.
3. Money counts only once. What's passed between funds is spending only where it's finally spent,
   and tied money is counted exactly once.
4. Earmarked money, whether it's a tax or a revenue, goes only to its stated purposes.
5. Nothing is paid for twice: tied money never exceeds a service's spending, and my general tax pays
   nothing toward a service that's wholly covered.
6. Revenues and `raises` never change a bill's total.
7. A mistake in the figures is reported, and never published as a receipt. Nor are receipts
   published without revenues that I saved under a name like revenues.csv (see README.md).
8. Building the site never leaves half a site, or a page of a home or an area that I've removed.
9. A build never destroys a file that the program didn't write. Litter, and the first two limits of
   the site's folder below, are the exceptions.
10. Hidden files change no byte of any page, and just looking at the site's folder never makes my
    next build fail. A terminal that's inside the site is the exception.
11. Adding or reordering areas or homes never makes a saved link show another's receipt.

## Other rules
### The data
- Names match whatever their capitals and spacing, including no-break spaces and invisible marks. A
  cell that has only those is blank.
- Amounts run from 0 to $1 trillion, and may have a `$`, commas and up to two decimals, so 285.000
  is refused. Rates run from 0 to 1,000 mills, with up to six decimals. All spending, all transfers,
  or all taxes on one home may total up to $1 quadrillion.
- A name, a tax, a transfer, a fund's source of revenue or its spending on a service that's entered
  twice is refused, not added up.
- A name that a list would take for several is refused: an area called `*`, or an area, service or
  group called "A; B" when A and B are names too.
- If an earmark's name is both a group and a service in that group, it means just the service. If
  the service is in another group, the earmark is refused.
- A tax is refused if it's never spent, or reaches none of its purposes. A share under about 1 in
  10^320, at the end of a very long chain of transfers, counts as nothing.
- Also refused: an unknown column, an area that no district covers, a district with no tax, a fund
  that pays itself, and a file with no rows, other than transfers.csv and revenues.csv.
- Only the first file with mistakes is reported, in the order of README.md's table. Tied money
  comes off once taxes.csv has been read, so a revenue that overdraws is only reported then.

### Rounding
- Each tax is rounded to the nearest cent, with half a cent rounded up. Its cents are then divided
  among services by largest remainder. A service that gets no cent of a bill isn't on its receipt.
- A spending or a transfer that's left or overdrawn by under half a cent is exactly used up. That's
  judged to a millionth of a cent. If it leaves a transfer that leads to no spending, what would
  cross that is divided as the rest of its tax is.
- Such overdrafts are refused if they leave a whole cent that no service's tied money can be rounded
  up to hold, as a $3.01 grant for three $1.00 services does. The source that overdrew the most is
  named.
- The tied column of `costs` is rounded by largest remainder, and the earlier service wins a tie. A
  service that's used up shows nothing left, unless the column would then exceed what was entered.
- The pages divide a service's tied money among its funds, and among its sources, in the same way,
  and leave out a source that gets no cent. A transfer's is rounded to the nearest cent.

### Receipts and their pages
- A line is one service, whichever districts pay for it. Lines go from largest to smallest.
- The tiny services of a group share a line. What's still tiny goes on "Everything else", which
  comes last. An item is never folded by itself.
- Two lines may have the same title, as when a service is called "Everything else". Both have the
  right amounts, and the folded one lists what's in it.
- Money that's passed to another district's fund is followed to its services, even if that district
  doesn't cover the area. It's shown as the tax of the district that charged it.
- A line's page gives a service's budget for all funds, and says so. In its table of tied money, the
  taxes that the area isn't charged share the last row. Revenues keep their own, whatever their
  fund.
- A line's page lists at most five routes for each tax and service: those to the funds that spend
  the most of that tax on it, largest first. A count of the rest follows, such as "and 126 more".

### Addresses
- A page's address comes from its name, as in receipts/north-hills/typical-house/. It has the first
  60 bytes of the name's words of a to z and 0 to 9, or else is `page`.
- If different names would share an address, as "Zone A+" and "Zone A-" would, or a name has no such
  word, each gets `--` and 16 hex digits of a hash of that name alone, whatever its capitals and
  spacing, as in `zone-a--f25579867817033a`. So a saved link may come to lead nowhere.
- Areas, homes, funds, taxes and each receipt's lines are compared among themselves. Titles that are
  the same are numbered, as in `--2`.

### The site's folder
- The folder can't be a link or be given as `.`, and the folder above it has to exist. In it, a link
  is someone else's file even if it has a page's name.
- A file or folder is *hidden* if its name starts with a dot, or is exactly `Thumbs.db` or
  `desktop.ini` in any capitals. So is everything inside a hidden folder. Only names below the
  site's folder count. Hidden things aren't counted or mentioned in what a build prints when it
  succeeds.
- *Litter* is a plain file called `.DS_Store`, or `Thumbs.db` or `desktop.ini` in any capitals, that
  isn't in a hidden folder. It goes with the old site, and is never opened.
- Every other hidden file, folder or link is copied to the same path in the new site, even in the
  folder of a home that's been removed. That folder then holds nothing else.
- A hidden thing that can't be kept stops the build with exit code 3, and is named: a pipe, a socket
  or a device, one that can't be read, one that changes while it's being copied, one whose place the
  new site needs, or what a killed build left inside this site (`.partial-tree-of-…`).
- So does a folder that's hidden, or has something hidden to keep, if its owner may not read, write
  or enter it, since its copy would lose those permissions. So does any other folder that the
  builder may not write to, since the old site couldn't be removed. The site is left as it was, with
  nothing beside it. Make the folder writable (`chmod u+rwx`), or move it out of the site.

## Limits
### Of the data
- Damage that still leaves valid CSV is published. A file that's cut short can turn 560000 into 560.
  Under `home,value,notes`, the row `A,285,000` is a $285 home. Two stray quotes in `notes` swallow
  the rows between them.
- Two kinds of file are refused with no advice: one whose lines end in CR alone, and one with an
  empty row above its headings, which is said to be missing a column.
- A data file can't be a link to outside the data folder. The message says to edit package.stet, but
  copying the file in is enough.
- Funds that all pay each other are slow to follow, and each tax and tied source is followed on its
  own. With 400 such funds and a grant in each, that takes under a second, and with 1,200 it takes
  20. A county that pays 800 towns, and is paid by each, takes 33 s to check, or 206 s with 2,400
  grants.

### Of the pages
- Shares have about 15 digits, so near $1 trillion they can be off by a fraction of a cent.
- A service with under a cent left may show $0.00 left, and still get a share of a general tax.
- A source's amounts are rounded on each service's page, so together they can be a cent or so off
  what was entered. Each service's total is right.
- A build doesn't remember earlier addresses. If "Zone A+" is removed or renamed, and "Zone A-" is
  then the only name like it, that gets the plain `zone-a`, which may once have been the other's.

### Of the site's folder
- The program changes nothing but the site's folder. It looks there for other people's files before
  the pages are written, and again after. A file that's saved between that last look and the swap is
  lost, with no message. That gap is about a sixth of a large build's time, and more on a slow disk.
  What's written later to a hidden file that was already open is lost too, as with
  `build data site > site/.log`.
- Any plain file with the name of one of the last build's files is replaced with no message, even a
  volunteer's own style.css or index.html. So is an empty folder that isn't hidden.
- Hidden things are copied at each build, so a large `.git` slows it. A copy has the same bytes,
  permissions and time, to the second. It doesn't keep its owner, group, set-ID bits, hard links or
  extended attributes, so a web server that read `.htpasswd` through its group no longer can.
- The permissions of the site's own folder, and of those that hold pages, can change. With umask
  022, a site of mode 775 or a receipts/ of mode 700 comes back as 755.
- The message for a socket, such as git's `.git/fsmonitor--daemon.ipc`, says only that the program
  didn't write it.
- The list of the last build's files is `.tax-receipts-files`. A site that has lost it, as after
  `cp -r site/* copy/`, can't be rebuilt until its pages are removed.
- A build is refused with "access is denied" if the terminal is inside the site, if the folder above
  the site isn't writable, or if the site belongs to another user. So it is if the site's folder has
  been given to another group, such as a web server's, since the new folder wouldn't keep that
  group.
