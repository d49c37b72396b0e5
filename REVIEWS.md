# Reviews
Each review describes the commit that it names. Both bugs have since been fixed, as have the findings
about `Revenues.csv`, long lists of routes, other areas' districts and shared links. NOTES.md has the
rest among its limits.

## 2027-01-09, at ee5d243
Two bugs were found. Neither changes a bill's total or loses a file.

### Bugs
**1. If revenues.csv is a broken link, wrong receipts are published with no warning.**

    cp -r example data
    mv data/revenues.csv data/revenues-2026.csv
    ln -s revenues-2026.csv data/revenues.csv            # this builds rightly
    mv data/revenues-2026.csv data/revenues-2027.csv
    tax-receipts build data site

- Right: exit code 2, naming revenues.csv, with the site left alone. The file wasn't left out: it's
  there and can't be read (README.md). A broken link at transfers.csv does give 2.
- Seen: exit code 0 from `check` and `build`, and every revenue is dropped. `costs` gives $39,185,000
  tied, not $72,655,000. The typical house in North Hills pays $100.85 for health clinics, not
  $39.39, and receipts charge for the restaurant inspections that permits wholly cover (rule 7).

**2. A read-only hidden folder becomes writable, and a copy of it is left outside the site.**

    tax-receipts build example site
    mkdir site/.archive; echo private > site/.archive/f; chmod 555 site/.archive
    tax-receipts build example site

- Right: .archive still has mode 555, and nothing appears beside site/. NOTES.md says that a copy has
  the same permissions, and that the program changes nothing but the site's folder.
- Seen: exit code 0, no message, and mode 755. Likewise 500 becomes 700. Files keep their modes.
- Where permissions are enforced (tried as root with no capabilities), the old .archive/f also stays
  in `.partial-tree-of-site/`, beside site/. Later builds never remove it. Making the folder
  read-only again before each of 40 builds left 40 more copies.
- If that site is site/.preview, the leftover is inside site/. Each build of site/ then exits with 3
  and ".partial-tree-of-.preview: the path or the operation is invalid", though no build was killed.

### For the owner to decide
Each of these was seen, and could hurt someone. NOTES.md already names the first four.
- **A file that's saved just before the swap is lost, with exit code 0.** In a 4 s build of 35,000
  files, a new `.htaccess` was lost in a window of about half a second. That matters more now that a
  `.git` may live there. What's written after a build to a hidden file that was already open is lost
  too, such as the output of `build data site > site/.log`.
- **Hidden things lose their group and set-ID bits.** A `.htpasswd` of mode 640 in a web server's
  group came back in the builder's group, where that server can't read it. The folders of a shared
  git repository went from 2775 to 775.
- **A volunteer's own style.css is replaced** with no message.
- **A socket in `.git` stops every build,** as `.git/fsmonitor--daemon.ipc` did. The message says
  only that the program didn't write it.
- **`Revenues.csv`, with a capital, is silently ignored** on a disk that tells capitals apart. The
  receipts are then those of bug 1.
- **Damage that still leaves valid CSV is published.** With the last four bytes of the example's
  homes.csv cut off, the large house is worth $560. Under `home,value,notes`, the row `A,285,000` is
  a $285 home. Two stray quotes in `notes` swallow the rows between them.
- **A build is refused if the terminal is inside the site.** After `cd site`, `build ../data ../site`
  exits with 3 and "access is denied", and so do whole paths. NOTES.md only rules out `.`, and rule
  10 says that looking at the folder never makes a build fail.
- **The folders' own permissions can change.** With umask 022, site/ went from 775 to 755, though 700
  was kept. A receipts/ of mode 700 with a hidden file in it became 755.
- **A service that's shown with $0.00 left can still get a general tax.** With three $100 services
  and a $299.98 grant for them, `costs` shows the first as wholly tied, yet gives it $33.34 of each
  $100. Each has two thirds of a cent left, so this follows the rules as they're written.

### What else was tried, and held
- Hidden things: odd and non-UTF-8 names, looping and outside links, 600 levels, a 2 GB sparse file,
  the data or another site in a hidden folder, and many spellings of the site's path.
- 25 rounds of three builds at once over a real repository, and 13 builds that were killed part way.
  The site was always one whole build, and what was in `.git` was intact.
- Data: a BOM, CR LF, repeated and blank columns, cells of several lines, 21 odd amounts, markup in
  names, a $0 home, and `--fold-below` at its limits.
- 17,000 generated towns against test/model.py, 5,000 of them with amounts from a cent to $10 billion
  and funds that only pass money on. None panicked. Three differed, each where what's left is within
  a millionth of a cent of half a cent, as NOTES.md allows.
- 2,000 areas, 800 districts and 4,000 funds: `check` takes 0.5 s, and `build` 17 s for 235,000 files.

Nothing was run on a Mac or Windows.

## 2027-01-09, at 8999727
This review looked where the one above didn't: at the pages, the command line, failing writes, and
counties whose funds are all linked. It found no new bug. The code hasn't changed, so the two bugs
above are still open.

### For the owner to decide
Each of these was seen. The first two use one made-up county. Each town has two taxes and five funds,
and its general fund pays into the other four. All the general funds spend on the same 20 services.
It's *linked* if each town also pays the county $20,000, and gets $50,000 from it.
- **A linked county's site is 25 times the size, and its line pages are hard to read.** With 130
  towns and three homes, it's 713 MB, against 29 MB unlinked. A town's tax lists 131 routes for one
  service, one through every other town, with no amount beside any. One "Everything else" page has
  1,610 routes.
- **A very large linked county takes minutes to check.** With 800 towns and three grants in each,
  `check` took 206 s and 766 MB, against 0.06 s unlinked. NOTES.md gives this limit only for tied
  sources, but with no tied money it still took 33 s. With 130 towns it's under a second.
- **A line's page can name a district that doesn't cover the area.** In the example, Downtown
  Millbrook's "Fire and rescue" page gives a budget of $6,000,000, and says that the Rural Fire
  District's levy pays $1,967,142.86 of it. The city's own fire budget is $3,900,000, with none of it
  tied, and the page doesn't say that its figures span districts. The receipt itself keeps rule 4.
- **A source's amounts on the pages needn't add up to what was entered.** In the example, the five
  amounts for "State school aid" add up to $24,500,000.01, and those for the operating levy are a
  cent short. In a generated town, a $0.05 grant was shown as paying $0.06 of one service. This
  follows the rounding in NOTES.md, and each service's total is right.
- **A shared link can come to show another area's receipt.** Names with no Latin letters or digits
  get the addresses `page`, `page--2` and so on, in file order. With areas 北区, 南区 and 东区, adding one
  at the top of areas.csv made each old address show a different area.
- **A site that has lost `.tax-receipts-files` can't be rebuilt until it's emptied.** After
  `cp -r site/* copy/`, building in copy/ exits with 3, saying that the program didn't write one of
  its own pages. Neither README.md nor NOTES.md names that file.
- **Three refusals aren't in README.md or NOTES.md.** None loses anything.
  - The folder above the site has to be writable. If it isn't, as is usual above a web server's
    folder, the message blames the site's own folder: "html: access is denied". This was tried as
    root with no capabilities.
  - A site's folder that belongs to another user is refused, so two volunteers can't take turns.
  - A data file can't be a link to outside the data folder. The message tells the volunteer to edit
    package.stet.
- **Some files from a spreadsheet are refused with no advice.** Lines that end in CR alone give "a CR
  isn't followed by an LF". An empty row above the headings, saved as `,`, gives 'the column "home"
  is missing'.

### What else was tried, and held
- 17,000 generated towns through `build`, with amounts from a cent to $100 billion, and folding from
  0 to 100%. None panicked. In the 12,000 that were accepted, every table adds up, every link leads
  to a page, no amount is negative, every route follows the budget's transfers and spending, and the
  funds' tied amounts add up to what `costs` prints.
- The largest totals: $1 quadrillion of spending with 980 grants, and a bill of $1 quadrillion.
- 5,000 services: 30 receipts take 1 s, or 5 s for 149,000 files with nothing folded.
- A write that fails part way, too few open files, and Ctrl-C. The failed write left the old site
  unchanged, and the next build cleared away what Ctrl-C had left.
- 300 builds while `.DS_Store` files came and went, and 200 while a page was being read. No build
  failed, and the page was always there and whole.
- Options in any position, odd `--title` and `--fold-below` values, paths that aren't UTF-8, a full
  or closed output, a file or a broken link as the site, and a list of files with CR LF or a BOM.
- UTF-16, semicolons for commas, empty files, a file pasted in twice, and a mistake's line number
  after a cell of several lines.

The pages were read as text, not in a browser. Nothing was run on a Mac or Windows.
