#!/bin/sh
# Installs the package in a new program, and tries it as a user would. Some things only show there:
# Stet won't print an installed package's record by its parts if it holds a text or a list.
set -eu

package=$PWD
folder=$(mktemp -d)
trap 'rm -rf "$folder"' EXIT
cd "$folder"
stet new . tool empty
stet add "$package" local/perfectsample

wrong() {
  echo "WRONG: $1"
  exit 1
}

# A report that ends the program is logged with its states.
cat > src/main.stet <<'END'
import local/perfectsample { OrderedChain, each_at_most }
import random { Rng }

fn scatter(sites: List<u8>, edit _numbers: Rng) -> List<u8> { [sites[0], 1 - sites[1]] }

fn main() { _ = OrderedChain<List<u8>>([0, 0], [1, 1], each_at_most, scatter).draw(1) }
END
stet build
if tmp/main 2> log; then wrong "a broken order gave a sample"; fi
for state in '[0, 0]' '[0, 1]' '[1, 1]' '[1, 0]'; do
  grep -qF "$state" log || wrong "the log doesn't have $state: $(cat log)"
done

# Every report can be printed, for each kind of state.
sed 's|^import perfectsample|import local/perfectsample|' "$package/tests/printing.tests" \
  > src/printing.tests
stet test

# Builds one of README.md's examples, with another seed.
build_example() {
  awk -v wanted="$1" '/^```/ { is_wanted = $0 == "```stet" && ++seen == wanted; next } is_wanted' \
    "$package/README.md" | sed "s/(2027)/($2)/" > src/main.stet
  stet build
}

build_example 1 2027
[ "$(tmp/main | grep -cxE 'sun|rain')" = 5 ] || wrong "the first example didn't draw five days"

build_example 3 2027
gas=$(tmp/main | tail -n 1)
echo "$gas" | grep -qxE '\[([01], ){29}[01]\]' || wrong "the third example gave '$gas'"
if echo "$gas" | grep -qE '1, 1|^\[1.*1\]$'; then wrong "two neighbors are both 1 in $gas"; fi

build_example 4 2027
path=$(tmp/main)
echo "$path" | grep -qxE '\[([0-9]+, ){4}([0-9]+)\] led up to \2' || wrong "the path was '$path'"

# The example that saves its progress gives a seed's own sample, whatever was drawn before it.
sed 's/^  may run nothing$/  may edit queue.json/' package.stet > limits && mv limits package.stet
build_example 2 2028
alone=$(tmp/main)
rm -f queue.json
build_example 2 2027
tmp/main
build_example 2 2028
after_another=$(tmp/main)
[ "$after_another" = "$alone" ] || wrong "seed 2028 gave '$after_another', and not '$alone'"
