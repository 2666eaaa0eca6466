#!/bin/sh
# Installs the package in a new program, and tries it as a user would. Some things only show there:
# Stet won't print an installed package's record by its parts if it holds a text or a list.
set -eu

package=$PWD
folder=$(mktemp -d)
trap 'rm -rf "$folder"' EXIT
cd "$folder"
stet new . tool empty
stet add "$package" local/perfectsample

wrong() {
  echo "WRONG: $1"
  exit 1
}

# A report that ends the program is logged with its states.
cat > src/main.stet <<'END'
import local/perfectsample { OrderedChain, each_at_most }
import random { Rng }

fn scatter(sites: List<u8>, edit _numbers: Rng) -> List<u8> { [sites[0], 1 - sites[1]] }

fn main() { _ = OrderedChain<List<u8>>([0, 0], [1, 1], each_at_most, scatter).draw(1) }
END
stet build
if tmp/main 2> log; then wrong "a broken order gave a sample"; fi
for state in '[0, 0]' '[0, 1]' '[1, 1]' '[1, 0]'; do
  grep -qF "$state" log || wrong "the log doesn't have $state: $(cat log)"
done

# Every report can be printed, for each kind of state.
sed 's|^import perfectsample|import local/perfectsample|' "$package/tests/printing.tests" \
  > src/printing.tests
stet test
