#!/bin/sh
# Tests the output and exit codes of the built program, $PROGRAM. It runs in an empty folder.
set -eu

# Runs a command, saves what it prints in the files out and err, and checks its exit code.
expect_exit() {
  expected_code=$1
  shift
  code=0
  "$@" > out 2> err || code=$?
  if [ "$code" != "$expected_code" ]; then
    echo "$*: expected exit code $expected_code, but got $code: $(cat err)"
    exit 1
  fi
}

expect_text() {
  grep -qF -- "$2" "$1" || { echo "expected '$2' in $1, but got: $(cat "$1")"; exit 1; }
}

echo '{"tests": [{"name": "a", "timings_ms": [1200]}, {"name": "b"}]}' > suite.json
expect_exit 0 "$PROGRAM" --workers 2 suite.json
expect_text out 'Predicted build time: 1,200 ms on 2 workers.'

echo '{"tests": [' > broken.json
expect_exit 1 "$PROGRAM" --workers 2 broken.json

expect_exit 2 "$PROGRAM" --workers 2 missing.json
expect_text err 'no such file or folder'

[ ! -c /dev/full ] || expect_exit 3 sh -c '"$PROGRAM" --workers 2 suite.json > /dev/full'

expect_exit 0 "$PROGRAM" --help
expect_text out usage

# README.md's commands are run as it shows them, beside a copy of the examples.
project=$(dirname "$0")/..
mkdir -p readme/out
cd readme
ln -s "$PROGRAM" out/shard-plan
cp -R "$project/examples" .

# Its example of running a shard, and what it shows that to print.
line=$(grep '^    out/shard-plan .* echo running$' "$project/README.md")
ran=$(sh -c "$(grep '^    K=' "$project/README.md"); $line")
[ "$ran" = "$(grep '^running orders/' "$project/README.md")" ] || { echo "the example printed $ran"; exit 1; }

# Its example of reports, and the line that it shows for standard error.
sh -c "$(grep '^    out/shard-plan --workers 2 --reports ' "$project/README.md")" > plan 2> err
expect_text plan 'test       1,300 ms  pages/search'
[ "    $(cat err)" = "$(grep '^    shard-plan: ' "$project/README.md")" ] || { cat err; exit 1; }

# Its example of --failed-first.
sh -c "$(grep '^    out/shard-plan .* --failed-first ' "$project/README.md")" > plan 2> err
[ "$(head -n 1 plan)" = pages/home ] || { cat plan; exit 1; }

# The line that runs a shard, with other suites and a runner that brackets each name, or prints [].
printf '%s\n' '#!/bin/sh' 'printf "[%s]" "$@"' > run-tests
chmod +x run-tests
run_shard() { K=$1 sh -c "${line%echo running}./run-tests"; }

cat > examples/shop.json <<'END'
{"tests": [{"name": " a  b "}, {"name": "it's \"*\" \\ $K"}], "chains": [["it's \"*\" \\ $K", " a  b "]]}
END
ran=$(run_shard 1)
[ "$ran" = "[it's \"*\" \\ \$K][ a  b ]" ] || { echo "shard 1 ran $ran"; exit 1; }
ran=$(run_shard 2)
[ -z "$ran" ] || { echo "an idle shard ran $ran"; exit 1; }

echo '{"tests": [' > examples/shop.json
if run_shard 1 2> err; then echo "a refused suite passed"; exit 1; fi
