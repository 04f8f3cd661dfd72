#!/bin/sh
# Runs each program in README.md, and expects the output that's shown after it.
set -eu
folder=tmp/readme
rm -rf $folder
mkdir -p $folder

# Inside the package, it's imported by its own name.
sed 's|^import qos/mclock|import mclock|' README.md | awk -v folder=$folder '
  /^```stet$/ { count += 1; file = folder "/example" count ".stet"; next }
  /^```text$/ { file = folder "/example" count ".expected"; next }
  /^```$/ { file = "" }
  file != "" { print > file }
'

for program in $folder/*.stet; do
  name=${program%.stet}
  stet run "$program" > "$name.printed"
  diff "$name.expected" "$name.printed"
done

rm -rf $folder
