#!/bin/sh
# Tests the output and exit codes of the built program, $PROGRAM. It runs in an empty folder.
set -eu

# Runs a command, saves what it prints in the files out and err, and checks its exit code.
expect_exit() {
  expected_code=$1
  shift
  code=0
  "$@" > out 2> err || code=$?
  if [ "$code" != "$expected_code" ]; then
    echo "$*: expected exit code $expected_code, but got $code: $(cat err)"
    exit 1
  fi
}

expect_text() {
  grep -qF -- "$2" "$1" || { echo "expected '$2' in $1, but got: $(cat "$1")"; exit 1; }
}

cat > order.json <<'END'
{
  "languages": { "en": ["en"], "de": ["de", "en"] },
  "editions": { "classic": ["base"] },
  "screens": { "phone": ["1x"] }
}
END
printf 'card,expansion,face,back,text,hidden_deck\nStorm,,storm.png,,yes,\n' > cards.csv
mkdir -p art/en/base/1x art/de/base/1x
english=art/en/base/1x/storm.png
german=art/de/base/1x/storm.png
echo Storm > $english

# Checks the exit code, and the result for German, and then removes the German picture.
expect_german() {
  expect_exit "$1" "$PROGRAM" cards.csv order.json art --print combinations
  expect_text out "Storm,face,de,classic,phone,$2,"
  rm $german
}

echo Sturm > $german; expect_german 0 ok
ln -sr $english $german; expect_german 1 wrong_language
ln -s "$(pwd -P)/$english" $german; expect_german 1 wrong_language
ln $english $german; expect_german 1 wrong_language
ln -s ../../../../cards.csv $german; expect_german 1 outside
touch $german; expect_german 1 placeholder
mkfifo $german; expect_german 1 not_a_file

# Saving over this placeholder would change a file that isn't in the art folder.
touch template.png
ln template.png $german
expect_exit 1 "$PROGRAM" cards.csv order.json art --print work
expect_text out "delete the link first"
rm $german

# A copy's caution comes before any other, and its original's name needn't be UTF-8.
sed 's/"editions"/"translated_from": { "de": "en" }, &/' order.json > translated.json
old_name=art/en/$(printf '\200').png
echo Sturm > art/en/é.png
cp art/en/é.png "$old_name"
cp art/en/é.png $german
ln $german spare.png
expect_exit 1 "$PROGRAM" cards.csv translated.json art
expect_text out "is a copy of en/$(printf '\357\277\275').png"
expect_exit 1 "$PROGRAM" cards.csv translated.json art --print work
expect_text out '"still a copy of en/'
expect_text out ".png; delete the link first"
rm $german "$old_name" art/en/é.png

# The art folder may itself be reached through a link.
echo Sturm > art/de/sturm.png
ln -s "$(pwd -P)/art/de/sturm.png" $german
ln -s art alias
expect_exit 0 "$PROGRAM" cards.csv order.json alias

expect_exit 3 sh -c '"$PROGRAM" cards.csv order.json art > /dev/full'
expect_exit 2 "$PROGRAM" cards.csv order.json cards.csv
expect_exit 0 "$PROGRAM" --help
expect_text out usage
