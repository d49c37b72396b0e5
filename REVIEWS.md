# Reviews

## 2027-01-09, at ee5d243
Two bugs were found. Neither changes a bill's total or loses a file.

### Bugs
**1. If revenues.csv is a broken link, wrong receipts are published with no warning.**

    cp -r example data
    mv data/revenues.csv data/revenues-2026.csv
    ln -s revenues-2026.csv data/revenues.csv            # this builds rightly
    mv data/revenues-2026.csv data/revenues-2027.csv
    tax-receipts build data site

- Right: exit code 2, naming revenues.csv, with the site left alone. The file wasn't left out: it's
  there and can't be read (README.md). A broken link at transfers.csv does give 2.
- Seen: exit code 0 from `check` and `build`, and every revenue is dropped. `costs` gives $39,185,000
  tied, not $72,655,000. The typical house in North Hills pays $100.85 for health clinics, not
  $39.39, and receipts charge for the restaurant inspections that permits wholly cover (rule 7).

**2. A read-only hidden folder becomes writable, and a copy of it is left outside the site.**

    tax-receipts build example site
    mkdir site/.archive; echo private > site/.archive/f; chmod 555 site/.archive
    tax-receipts build example site

- Right: .archive still has mode 555, and nothing appears beside site/. NOTES.md says that a copy has
  the same permissions, and that the program changes nothing but the site's folder.
- Seen: exit code 0, no message, and mode 755. Likewise 500 becomes 700. Files keep their modes.
- Where permissions are enforced (tried as root with no capabilities), the old .archive/f also stays
  in `.partial-tree-of-site/`, beside site/. Later builds never remove it. Making the folder
  read-only again before each of 40 builds left 40 more copies.
- If that site is site/.preview, the leftover is inside site/. Each build of site/ then exits with 3
  and ".partial-tree-of-.preview: the path or the operation is invalid", though no build was killed.

### For the owner to decide
Each of these was seen, and could hurt someone. NOTES.md already names the first four.
- **A file that's saved just before the swap is lost, with exit code 0.** In a 4 s build of 35,000
  files, a new `.htaccess` was lost in a window of about half a second. That matters more now that a
  `.git` may live there. What's written after a build to a hidden file that was already open is lost
  too, such as the output of `build data site > site/.log`.
- **Hidden things lose their group and set-ID bits.** A `.htpasswd` of mode 640 in a web server's
  group came back in the builder's group, where that server can't read it. The folders of a shared
  git repository went from 2775 to 775.
- **A volunteer's own style.css is replaced** with no message.
- **A socket in `.git` stops every build,** as `.git/fsmonitor--daemon.ipc` did. The message says
  only that the program didn't write it.
- **`Revenues.csv`, with a capital, is silently ignored** on a disk that tells capitals apart. The
  receipts are then those of bug 1.
- **Damage that still leaves valid CSV is published.** With the last four bytes of the example's
  homes.csv cut off, the large house is worth $560. Under `home,value,notes`, the row `A,285,000` is
  a $285 home. Two stray quotes in `notes` swallow the rows between them.
- **A build is refused if the terminal is inside the site.** After `cd site`, `build ../data ../site`
  exits with 3 and "access is denied", and so do whole paths. NOTES.md only rules out `.`, and rule
  10 says that looking at the folder never makes a build fail.
- **The folders' own permissions can change.** With umask 022, site/ went from 775 to 755, though 700
  was kept. A receipts/ of mode 700 with a hidden file in it became 755.
- **A service that's shown with $0.00 left can still get a general tax.** With three $100 services
  and a $299.98 grant for them, `costs` shows the first as wholly tied, yet gives it $33.34 of each
  $100. Each has two thirds of a cent left, so this follows the rules as they're written.

### What else was tried, and held
- Hidden things: odd and non-UTF-8 names, looping and outside links, 600 levels, a 2 GB sparse file,
  the data or another site in a hidden folder, and many spellings of the site's path.
- 25 rounds of three builds at once over a real repository, and 13 builds that were killed part way.
  The site was always one whole build, and what was in `.git` was intact.
- Data: a BOM, CR LF, repeated and blank columns, cells of several lines, 21 odd amounts, markup in
  names, a $0 home, and `--fold-below` at its limits.
- 17,000 generated towns against test/model.py, 5,000 of them with amounts from a cent to $10 billion
  and funds that only pass money on. None panicked. Three differed, each where what's left is within
  a millionth of a cent of half a cent, as NOTES.md allows.
- 2,000 areas, 800 districts and 4,000 funds: `check` takes 0.5 s, and `build` 17 s for 235,000 files.

Nothing was run on a Mac or Windows.
