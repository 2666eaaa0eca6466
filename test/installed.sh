#!/bin/sh
# Installs the package in a new program, and tries it as a user would. Some things only show there:
# Stet won't print an installed package's record by its parts if it holds a text or a list.
set -eu

package=$PWD
folder=$(mktemp -d)
trap 'rm -rf "$folder"' EXIT
cd "$folder"

wrong() {
  echo "WRONG: $1"
  exit 1
}

# Prints the block of README.md whose opening fence is followed by these words.
readme_block() {
  awk -v wanted="$1" '/^```/ { is_wanted = substr($0, 4) == wanted; next }
    is_wanted { print; was_found = 1 }
    END { exit !was_found }' "$package/README.md" || wrong "README.md has no block '$1'" >&2
}

# The program is made just as README.md says.
ln -s "$package" perfectsample
readme_block "sh commands=setup" > setup
. ./setup

# A report that ends the program is logged with its states.
cat > src/main.stet <<'END'
import local/perfectsample { OrderedChain, each_at_most }
import random { Rng }

fn invert_second(sites: List<u8>, edit _numbers: Rng) -> List<u8> { [sites[0], 1 - sites[1]] }

fn main() { _ = OrderedChain<List<u8>>([0, 0], [1, 1], each_at_most, invert_second).draw(1) }
END
stet build
if tmp/main 2> log; then wrong "a broken order gave a sample"; fi
for state in '[0, 0]' '[0, 1]' '[1, 1]' '[1, 0]'; do
  grep -qF "$state" log || wrong "the log doesn't have $state: $(cat log)"
done

# So is one on frozen states, and the build doesn't warn of it.
cat > src/main.stet <<'END'
import local/perfectsample { OrderedChain, each_at_most }
import random { Rng }

type Sites = Frozen<List<u8>>

fn is_at_most(lower: Sites, upper: Sites) -> Bool { each_at_most(lower.value, upper.value) }
fn invert(sites: Sites, edit _numbers: Rng) -> Sites { Frozen.of(sites.map(site => 1 - site)) }

fn main() {
  _ = OrderedChain<Sites>(Frozen.of([0, 0]), Frozen.of([1, 1]), is_at_most, invert).draw(1)
}
END
stet build > built 2>&1 || wrong "frozen states didn't build: $(cat built)"
if tmp/main 2> log; then wrong "a broken order gave a frozen sample"; fi
[ "$(cat log)" = "error: at Step { seed: 1, steps_ago: 1 }, the update broke the order: \
the lower state went from [0, 0] to [1, 1], and the upper one from [1, 1] to [0, 0]" ] ||
  wrong "frozen states were logged as '$(cat log)'"
if grep -i warning built; then wrong "the build warned of frozen states"; fi

# Every report can be printed, for each kind of state.
sed 's|^import perfectsample|import local/perfectsample|' "$package/tests/printing.tests" \
  > src/printing.tests
stet test

# Builds the example with this name, perhaps with another seed and another capacity.
build_example() {
  readme_block "stet example=$1" > example
  sed "s/2027/${2:-2027}/g; s/2000/${3:-2000}/g" example > src/main.stet
  stet build
}

# Builds an example, and checks that it prints what README.md shows.
run_example() {
  build_example "$1"
  readme_block "text output=$1" > shown
  stet run > printed
  cmp -s printed shown || wrong "the $1 example printed '$(cat printed)'"
}

run_example weather
[ "$(tmp/main | grep -cxE 'sun|rain')" = 5 ] || wrong "the weather example didn't draw five days"

run_example gas
gas=$(tmp/main | tail -n 1)
echo "$gas" | grep -qxE '\[([01], ){29}[01]\]' || wrong "the gas example gave '$gas'"
if echo "$gas" | grep -qE '1, 1|^\[1.*1\]$'; then wrong "two neighbors are both 1 in $gas"; fi

run_example queue
path=$(tmp/main)
echo "$path" | grep -qxE '\[([0-9]+, ){4}([0-9]+)\] led up to \2' || wrong "the path was '$path'"

# The example that saves its progress gives a seed's own sample, whatever was drawn before it.
sed 's/^  may run nothing$/  may edit queue.json/' package.stet > limits && mv limits package.stet
build_example saving 2028
alone=$(tmp/main)
rm -f queue.json
run_example saving
build_example saving 2028
after_another=$(tmp/main)
[ "$after_another" = "$alone" ] || wrong "seed 2028 gave '$after_another', and not '$alone'"

# Runs that example, built with seed $1, while queue.json has an attempt at seed $2.
expect_refusal() {
  cp queue.json before
  if tmp/main > out 2> log; then wrong "seed $1 resumed seed $2, and gave '$(cat out)'"; fi
  [ ! -s out ] || wrong "seed $1 printed '$(cat out)' for seed $2"
  for seed in "$1" "$2"; do
    grep -qwF -e "$seed" log || wrong "the log doesn't name seed $seed: $(cat log)"
  done
  cmp -s queue.json before || wrong "seed $1 changed the file that seed $2 saved"
}

# Whichever seed was saved, it gives its own seed's sample or none.
for saved in 0 2029 -2028 $((2028 + (1 << 32))) 170141183460469231731687303715884105727 2028; do
  printf '{"version":2,"seed":%s,"depth":1,"steps_left":1,"starts":[0,2000],"tracked":[0,2000]}' \
    "$saved" > queue.json
  if [ "$saved" = 2028 ]; then
    [ "$(tmp/main)" = "$alone" ] || wrong "seed 2028 didn't resume its own attempt"
  else
    expect_refusal 2028 "$saved"
  fi
done

# If it's killed and then given another seed, the first attempt can still be finished.
build_example saving 2027 12000
cp tmp/main first_seed
./first_seed &
drawing=$!
while [ ! -e queue.json ] && kill -0 "$drawing"; do sleep 0.01; done
kill -KILL "$drawing"
wait "$drawing" || true
build_example saving 2028 12000
expect_refusal 2028 2027
./first_seed | grep '^1465 waiting' || wrong "seed 2027's attempt didn't end in 1465"
tmp/main | grep '^7487 waiting' || wrong "seed 2028 didn't draw 7487"
