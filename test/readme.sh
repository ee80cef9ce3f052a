#!/bin/sh
# Runs each example in README.md, and compares what it prints with the block that follows it.
set -eu

. test/user_project.inc

awk '
  /^```stet$/ { file = "../example" ++count ".stet"; next }
  /^```$/ { file = file == "" ? "../example" count ".stet.shown" : ""; next }
  file != "" { print > file }
' "$package/README.md"

for example in ../example*.stet; do
  cp "$example" src/main.stet
  stet run > ../printed
  diff "$example.shown" ../printed
done
