#!/bin/sh
# On a real terminal, takes away step's keyboard or its screen in each way that a shell can. It has
# to say so, exit with 2, draw nothing and leave the terminal's modes as they were.
set -eu

if ! script --version 2> /dev/null | grep -q util-linux; then
  echo "it needs util-linux's script, to make a terminal" > "$SKIP_FILE"
  exit 0
fi

"$PROGRAM" example sand > sand
message="pictures: can't step here: there's no terminal to read keys from or to draw on."
printf '%s\r\n' "$message 'pictures run' prints the frames" 'exit 2' > expected

expect_refused() {
  echo "trying: $1"
  session="stty -g > before; $1; echo exit \$?; stty -g > after"
  SHELL=/bin/sh timeout 30 script -qc "$session" /dev/null < /dev/null > shown
  diff expected shown
  diff before after
}

for output in '' '> out'; do
  expect_refused "echo | \"\$PROGRAM\" step sand $output"
  for input in '< sand' '< /dev/null' '<&-'; do
    expect_refused "\"\$PROGRAM\" step sand $input $output"
  done
done

expect_refused '"$PROGRAM" step sand > out'
expect_refused 'cat sand | "$PROGRAM" step /dev/stdin'
