#!/bin/sh
# The compiler's limits don't reach index.html or the style sheets, where a font or a counter of
# visits could carry worries away. So this looks at the site as it's built.
set -eu
source_page=$(cd "$(dirname "$0")/../site" && pwd)/index.html
cd "$SITE"

fail() {
  echo "$1" >&2
  exit 1
}

policy=$(sed -n 's/.*http-equiv="Content-Security-Policy" content="\([^"]*\)".*/\1/p' index.html)
case $policy in
  "default-src 'none';"*) ;;
  *) fail "The page's content policy doesn't begin by refusing everything." ;;
esac

# After each directive's name, a word in quotes is a keyword or a hash, and any other is a place.
places=$(echo "$policy" | tr ';' '\n' | awk '{ for (i = 2; i <= NF; i++) print $i }')
if echo "$places" | grep -v -x -e "'.*'" -e 'data:' -e 'blob:'; then
  fail "The page's content policy lets it reach another site."
fi

if grep -o '<script[^>]* src=[^>]*>' index.html | grep -v data-stet-main; then
  fail "The page loads a script that the compiler hasn't checked."
fi

# The build adds any script that's written in the page to the policy, so those are ruled out here.
if grep -i '<script' "$source_page"; then
  fail "The page has a script of its own, which the compiler hasn't checked."
fi

if echo "$policy" | tr ';' '\n' | grep "script-src.*'unsafe-"; then
  fail "The page's content policy lets it run code that's written in its markup."
fi
