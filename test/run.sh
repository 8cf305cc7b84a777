#!/bin/sh
# Tests the output and exit codes of the built program, $PROGRAM. It runs in an empty folder.
set -e

# Runs a command, saves what it prints in the files out and err, and checks its exit code.
expect_exit() {
  expected_code=$1
  shift
  code=0
  "$@" > out 2> err || code=$?
  if [ "$code" != "$expected_code" ]; then
    echo "$*: expected exit code $expected_code, but got $code: $(cat err)"
    exit 1
  fi
}

expect_text() {
  grep -qF -- "$2" "$1" || { echo "expected '$2' in $1, but got: $(cat "$1")"; exit 1; }
}

# Prints a file, and then a filler character as many times as it takes to make exactly 16 MiB.
pad_to_16_mib() {
  cat "$1"
  head -c $((16 * 1024 * 1024 - $(wc -c < "$1"))) /dev/zero | tr '\0' "$2"
}

expect_exit 0 "$PROGRAM" list
expect_text out exp-single

expect_exit 0 "$PROGRAM" check exp-half
expect_text out 'Worst error: 716 ulp, in subnormals'

expect_exit 0 "$PROGRAM" --help
expect_text out usage

expect_exit 0 "$PROGRAM" check exp-single --save single.json
expect_exit 0 "$PROGRAM" check exp-half --save half.json
expect_exit 0 "$PROGRAM" compare single.json single.json
expect_exit 1 "$PROGRAM" compare single.json half.json
expect_text out 'Regression: 8,617 inputs got worse.'
expect_text out 'and 8,607 more'
expect_exit 2 "$PROGRAM" compare single.json missing.json

# Output that couldn't be printed is trouble, whatever it was. A report is still saved.
to_full_disk() { "$@" > /dev/full; }
if [ -w /dev/full ]; then
  for arguments in --help 'check --help' 'compare -h' list; do
    expect_exit 2 to_full_disk "$PROGRAM" $arguments
    expect_text err 'ulpcheck: "standard output": the disk is full'
  done
  expect_exit 2 to_full_disk "$PROGRAM" compare single.json single.json
  expect_exit 2 to_full_disk "$PROGRAM" compare single.json half.json
  expect_exit 2 to_full_disk "$PROGRAM" check exp-half --save unprinted.json
  cmp half.json unprinted.json
  expect_exit 2 to_full_disk "$PROGRAM" check exp-half --limit any
  expect_exit 2 to_full_disk "$PROGRAM" check exp-half --limit 0
fi

# A report may be padded to 16 MiB, and no further.
pad_to_16_mib half.json ' ' > padded.json
expect_exit 1 "$PROGRAM" compare single.json padded.json
echo >> padded.json
expect_exit 2 "$PROGRAM" compare single.json padded.json

# A wrong file is refused without being read to its end, however large it is.
dd if=/dev/null of=disk.img bs=1048576 seek=100000 2> /dev/null  # It's sparse, so it takes no room.
expect_exit 2 "$PROGRAM" compare single.json disk.img
expect_text err "ulpcheck: \"disk.img\": it's over 16 MiB"
rm disk.img

from_long_pipe() { { head -c 200000000 /dev/zero 2> /dev/null && touch drained; } | "$@"; }
expect_exit 2 from_long_pipe "$PROGRAM" compare /dev/stdin single.json
expect_text err "it's over 16 MiB"
[ ! -e drained ] || { echo "compare read all of a 200 MB pipe"; exit 1; }

# The bound is the same for results, whether they come from a file or from standard input.
for flag in '' --raw; do
  expect_exit 2 from_long_pipe "$PROGRAM" measure exp - $flag
  [ ! -e drained ] || { echo "measure read all of a 200 MB pipe"; exit 1; }
done
expect_text err 'expected 131,072 bytes, but it has more than 16,777,216'

piped() { cat padded.txt | "$@"; }
yes 3c00 | head -n 65536 > ones.txt
expect_exit 0 "$PROGRAM" measure exp ones.txt --name ones
mv out ones.report
for filler in '\n' ' ' '#'; do
  pad_to_16_mib ones.txt "$filler" > padded.txt
  expect_exit 0 "$PROGRAM" measure exp padded.txt --name ones
  cmp out ones.report
  expect_exit 0 piped "$PROGRAM" measure exp - --name ones
  cmp out ones.report

  echo >> padded.txt
  expect_exit 2 "$PROGRAM" measure exp padded.txt
  expect_text err "it's over 16 MiB"
  expect_exit 2 piped "$PROGRAM" measure exp -
  expect_text err "ulpcheck: \"stdin\": it's over 16 MiB"
done

# Standard input has one name, whatever goes wrong with it.
for arguments in - '- --raw' '- ones.txt'; do
  expect_exit 2 "$PROGRAM" measure exp $arguments < .
  expect_text err "ulpcheck: \"stdin\": it's a folder"
done

# Raw results are taken as they are, even if they begin like a byte order mark and a line ending.
{ printf '\357\273\277\r\n\0'; head -c 131066 /dev/zero; } > raw.bin
expect_exit 1 "$PROGRAM" measure exp - --raw --limit 1 --save raw.json < raw.bin
expect_text raw.json '"results":[48111,3519,10,0,'

# With several files, the bound is for each.
awk 'BEGIN { for (input = 0; input < 65536; input++) printf "%x 3c00\n", input }' > pairs.txt
pad_to_16_mib pairs.txt '\n' > padded.txt
cp padded.txt full.txt
expect_exit 0 piped "$PROGRAM" measure exp full.txt - padded.txt --name ones
cmp out ones.report

echo >> padded.txt
expect_exit 2 "$PROGRAM" measure exp full.txt padded.txt
expect_text err "\"padded.txt\": it's over 16 MiB"
expect_exit 2 piped "$PROGRAM" measure exp full.txt -
expect_text err "\"stdin\": it's over 16 MiB"

# A run in thousands of parts gets the report of the whole, and they aren't all open at once.
with_few_files() { (ulimit -n 64 && "$@"); }
split -a 3 -l 16 pairs.txt part.
expect_exit 0 with_few_files "$PROGRAM" measure exp part.*
sed '1s/^part.aaa and 4,095 more:/ones:/' out | cmp - ones.report
