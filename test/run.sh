#!/bin/sh
# Tests the output and exit codes of the built program, $PROGRAM. It runs in an empty folder.
set -eu

# Runs a command, saves what it prints in the files out and err, and checks its exit code.
expect_exit() {
  expected_code=$1
  shift
  code=0
  "$@" > out 2> err || code=$?
  if [ "$code" != "$expected_code" ]; then
    echo "$*: expected exit code $expected_code, but got $code: $(cat err)"
    exit 1
  fi
}

expect_text() {
  grep -qF -- "$2" "$1" || { echo "expected '$2' in $1, but got: $(cat "$1")"; exit 1; }
}

echo '{"start": [0, 3], "finish": [4, 0], "friction": 0,
  "entries": [{"name": "Ramp", "through": []}]}' > ramp.json
expect_exit 0 "$PROGRAM" ramp.json race.svg
expect_text out '1.303 s'
expect_text race.svg '<polyline'

expect_exit 2 "$PROGRAM" missing race.svg
expect_text err 'no such file or folder'

expect_exit 0 "$PROGRAM" --help
expect_text out usage

# A picture that's printed has nothing after it.
expect_exit 0 "$PROGRAM" ramp.json /dev/stdout
cmp out race.svg

# However the picture shares standard output, both it and the results arrive whole.
"$PROGRAM" ramp.json race.svg > results
ln -s /dev/stdout link
for picture in /dev/stdout /dev/fd/1 link out; do
  expect_exit 0 "$PROGRAM" ramp.json "$picture"
  cmp out race.svg
  cmp err results
done

"$PROGRAM" ramp.json /dev/stdout 2> err | cmp - race.svg
cmp err results

# A picture can't reach the drawings through a link, and no drawing is silently left out.
mkdir class
echo "<svg><circle id='start'/><circle id='finish' cx='4' cy='3'/><path d='M0 0 4 3'/></svg>" > ann
cp ann class/Ann.svg
ln -s class/Ann.svg to_file
ln -s class to_folder
ln -s . class/self
for picture in to_file to_folder/new.svg class/self/new.svg; do
  expect_exit 2 "$PROGRAM" ramp.json "$picture" --drawings class
  expect_text err 'folder of drawings'
done
cmp ann class/Ann.svg

expect_exit 0 "$PROGRAM" ramp.json /dev/stdout --drawings to_folder
expect_text err 'Ann         1.303 s'
"$PROGRAM" ramp.json /dev/stdout --drawings class 2> err | cmp - out
"$PROGRAM" ramp.json link --drawings class 2> err | cmp - out
expect_exit 0 "$PROGRAM" ramp.json sheet.svg --sheet --drawings missing
expect_exit 2 "$PROGRAM" ramp.json race.svg --drawings ramp.json
ln -s gone class/Bo.svg
expect_exit 2 "$PROGRAM" ramp.json race.svg --drawings class
expect_text err Bo.svg
rm class/Bo.svg

# Nor can it through a link to a drawing that doesn't exist yet.
ln -s class/New.svg n.svg
expect_exit 2 "$PROGRAM" ramp.json n.svg --drawings class
expect_text err 'folder of drawings'
test ! -e class/New.svg

# Whatever links the picture's name goes through, a race leaves the next one the same drawings. It's
# saved just if it can be saved without changing them. Cy's drawing is itself a link.
mkdir class/kept elsewhere links
cp ann class/kept/cy
ln -s kept/cy class/Cy.svg
drawings() { ls -A class; cat class/*.svg; }
drawings > before
for case in 2:class/Ann.svg 2:class/New.svg 2:class/new.txt 2:to_folder/New.svg \
    2:class/kept/../New.svg 2:class/Cy.svg 2:class/kept/cy \
    0:class/kept/new.svg 0:to_folder/kept/new.svg 0:elsewhere/new.svg; do
  target=${case#*:}
  ln -sf "../$target" links/relative
  ln -sf "$PWD/$target" links/absolute
  ln -sf relative links/second
  ln -sf links/second third
  for picture in "$target" links/relative links/absolute links/second third; do
    expect_exit "${case%:*}" "$PROGRAM" ramp.json "$picture" --drawings class --tries 0
    drawings | cmp - before
    if [ "$code" = 0 ]; then
      expect_text "$target" '<polyline'
      rm "$target"
    else
      expect_text err 'folder of drawings'
    fi
  done
done
