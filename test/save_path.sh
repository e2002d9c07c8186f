#!/bin/sh
# Tries --save paths on the real system, whose devices, pipes and links a fake can't fully show.
set -eu

mkdir place place/folder
cd place
echo notes > notes.txt
mkfifo pipe
ln -s loop loop
ln -s nofolder/new to_nowhere
ln -s folder/new to_new
ln -s /dev/null to_null

listing() { ls -AilR . && cat notes.txt; }

# A lesson that isn't refused at once runs into the time limit.
listing > ../before
long_name=$(printf '%0256d' 0)
for path in nofolder/t notes.txt/t folder folder/ new/ to_new/ . pipe "$long_name" loop to_nowhere \
  /proc/t /proc/version /sys/t /dev/nofolder/t /dev/null/t /dev/fd; do
  code=0
  timeout 20 "$PROGRAM" --pause 1s --save "$path" > ../out 2> ../err || code=$?
  [ "$code" = 1 ]
  [ ! -s ../out ]
  grep -qF "copperplate: can't save \"$path\": " ../err
  listing | cmp - ../before
done

# Each of these gets the bytes that a plain file does, and nothing more.
"$PROGRAM" -n 1 --save ../table > ../shown
"$PROGRAM" -n 1 --save to_new | cmp - ../shown
[ -L to_new ]
cmp folder/new ../table
cat ../shown ../table > ../both
"$PROGRAM" -n 1 --save /dev/stdout | cmp - ../both
echo earlier > ../log
"$PROGRAM" -n 1 --save /dev/stdout >> ../log
{ echo earlier; cat ../both; } | cmp - ../log
for path in /dev/null to_null; do
  "$PROGRAM" -n 1 --save "$path" > ../out
  cmp ../out ../shown
done

# A full disk shows only when the table is written.
code=0
"$PROGRAM" -n 1 --save /dev/full > ../out 2> ../err || code=$?
[ "$code" = 1 ]
cmp ../out ../shown
grep -q "can't save \"/dev/full\": the disk is full" ../err

# So does a folder that's removed meanwhile. The lesson can't end first, as it fills the pipe.
mkdir gone
{
  code=0
  "$PROGRAM" -n 100 --pause 0s --save gone/t 2> ../err || code=$?
  echo "$code" > ../code
} | { read -r _ && rmdir gone && cat > ../out; }
[ "$(cat ../code)" = 1 ]
grep -q "can't save \"gone/t\": no such file or folder" ../err
