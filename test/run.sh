#!/bin/sh
# Runs the built program, $PROGRAM, on the example. It starts in an empty folder.
set -eu
example="$(dirname "$0")/../example"

# 260,000 at 3.85, 0.92 and 6.275 mills, 285,000 at 0.41, 0.68 and 4.1 mills, and $85.
"$PROGRAM" check "$example" > bills
grep -qxF 'Millbrook Riverside, Typical house: $4,435.85' bills

# Permits cover the inspections, so no tax pays for them.
"$PROGRAM" costs "$example" > costs
grep -qxF 'Restaurant inspections: $310,000.00 spent, $310,000.00 tied, $0.00 left' costs
test "$(grep -c 'Restaurant inspections' costs)" = 1

# A link at revenues.csv is followed, and one that's broken isn't taken for having no revenues.
cp -r "$example" linked
mv linked/revenues.csv linked/2026.csv
ln -s 2026.csv linked/revenues.csv
"$PROGRAM" costs linked | cmp - costs
rm linked/2026.csv
status=0
"$PROGRAM" build linked site 2> errors || status=$?
test "$status" = 2
grep -qF revenues.csv errors
test ! -e site

# A web server can read the pages, and a real link or pipe in the site stops a build.
umask 022
"$PROGRAM" build "$example" site > /dev/null
test -z "$(find site ! -perm -044)"

refuses() {
  status=0
  "$PROGRAM" build "$example" site 2> errors || status=$?
  test "$status" = 3
  grep -qF "its folder has \"$1\"" errors
}

# Hidden things come through a build as they were, litter goes, and the pages don't change.
mkdir -p site/.git/refs/tags site/receipts/gone
echo mine > site/.git/refs/main
head -c 3000000 /dev/urandom > site/.git/pack
echo mine > "$(printf 'site/.git/not-utf8-\377')"
echo mine > site/receipts/gone/.notes
ln -s /nowhere/./at/all site/.#index.html
ln -s ../../bills site/.git/link
chmod 444 site/.git/pack
chmod 775 site/.git/refs/main
chmod 700 site/.git
cp -a site before
mkdir site/receipts/looked-at
touch site/.DS_Store site/receipts/looked-at/Thumbs.db

modes() { (cd "$1" && find . -printf '%p %y %m\n' | LC_ALL=C sort); }

"$PROGRAM" build "$example" site > /dev/null
diff -r --no-dereference before site
test "$(modes before)" = "$(modes site)"

# A read-only hidden folder stops a build, which leaves it as it was, and nothing beside the site.
mkdir site/.archive
echo mine > site/.archive/file
chmod 555 site/.archive
read_only="$(modes site)"
status=0
"$PROGRAM" build "$example" site 2> errors || status=$?
left="$(modes site)"
chmod 755 site/.archive
test "$status" = 3
grep -qF .archive errors
test "$left" = "$read_only"
test -z "$(find . -name '.partial*')"
rm -r site/.archive

mkfifo site/.git/pipe
refuses .git/pipe
test -p site/.git/pipe
rm site/.git/pipe

ln -sf ../bills site/style.css
refuses style.css
test -L site/style.css

rm site/style.css
mkfifo site/style.css
refuses style.css
test -p site/style.css
