#!/bin/sh
# Adds the package to a new project, and checks what only shows from there.
set -eu

package=$PWD
scratch=$(mktemp -d)
trap 'rm -rf "$scratch"' EXIT
project=$scratch/project
mkdir "$project"
cd "$project"

fail() {
  cat log
  echo "failed: $1"
  exit 1
}

stet new . tool empty > log 2>&1 || fail "a project can be made"
stet add "$package" local/pareto > log 2>&1 || fail "the package can be added"
if grep -q unproved log; then fail "a user isn't warned of anything unproved"; fi

{
  echo 'must not panic'
  echo
  sed 's|^import pareto|import local/pareto|' "$package/demo/main.stet"
} > src/main.stet
stet prove > log 2>&1 || fail "a program that mustn't panic can use the package"

cat > src/main.stet << END
import local/pareto { Comparison, ParetoSet, prefer_lower }

fn itself(id: Int) -> Int { id }
fn by_cost(a: Int, b: Int, costs: [F64]) -> Comparison { prefer_lower(costs[a], costs[b]) }

fn main() {
  var set = ParetoSet.new(itself, [by_cost(_, _, [5.0, 6.0])])
  _ = set.insert(Env.args().size)
  set.merge(copy set)
}
END
stet prove > log 2>&1 || fail "a user's own criterion needn't be proved safe"

# Prints the README's first block that's marked with this language.
first_block() {
  awk -v fence='```'"$1" '$0 == fence { inside = 1; next } inside && /^```/ { exit } inside' \
    "$package/README.md"
}

# A newcomer runs the README's commands, pastes its first program, and runs that.
mkdir "$scratch/newcomer"
(
  cd "$scratch/newcomer" &&
    eval "$(first_block sh | sed 's|PATH/TO/THIS/FOLDER|"$package"|')" > "$project/log" 2>&1 &&
    first_block stet > src/main.stet &&
    stet run > printed 2> "$project/log" &&
    first_block text | diff - printed > "$project/log"
) || fail "the README's first program prints what's shown"

# The later examples are added to that program, with their imports first.
sed -n '/^```stet$/,/^```$/p' "$package/README.md" | grep -v '^```' > examples
{ grep '^import' examples; grep -v '^import' examples; } > src/main.stet
stet test src/main.stet > log 2>&1 || fail "the README's examples pass"
grep -qw '2 tests' log || fail "the README's examples are run"

# Users copy the README's planner, so its key function is tried on journeys that it doesn't show.
planner_key=$(sed -n 's/.*ReserveSet.new(\([a-z_]*\), \[by_its_fare.*/\1/p' examples)
cat >> src/main.stet << END

test "two journeys that leave together are both considered" {
  train = Departure { time: 600, journey: Journey { name: "train", fare: 50, minutes: 120 } }
  bus = Departure { time: 600, journey: Journey { name: "bus", fare: 10, minutes: 120 } }
  var best = ReserveSet.new($planner_key, [by_its_fare, by_its_duration])
  _ = best.insert(train)
  _ = best.insert(bus)
  expect best.items == [bus] and best.reserve_size() == 1
}

test "keys tell journeys apart, and put them in order of time" (a: Departure, b: Departure) {
  for other in [b, Departure { ..b, time: a.time }, Departure { ..a, time: b.time }] {
    is_same = a.time == other.time and a.journey.name == other.journey.name
    expect ($planner_key(a) == $planner_key(other)) == is_same
    expect a.time >= other.time or $planner_key(a) < $planner_key(other)
  }
}
END
stet test src/main.stet > log 2>&1 || fail "the README's planner loses no journey"

# Every proof takes it that only the set's own calls change it.
for misuse in 'set.items.push(1)' 'set.criteria.clear()' 'set.key_of = itself'; do
  cat > src/main.stet << END
import local/pareto { ParetoSet }

fn itself(id: Int) -> Int { id }

fn main() {
  var set = ParetoSet.new(itself, [])
  $misuse
  _ = set.insert(2)
}
END
  if stet check src/main.stet > log 2>&1; then fail "$misuse is refused"; fi
  grep -q readonly log || fail "$misuse is refused because the field is read-only"
done

# Writes a program that ends with this line, and has stet check it.
check_with_both_kinds() {
  cat > src/main.stet << END
import local/pareto { ParetoSet, ReserveSet }

fn itself(id: Int) -> Int { id }

fn main() {
  var plain = ParetoSet.new(itself, []), reserved = ReserveSet.new(itself, [])
  _ = plain.insert(1)
  _ = reserved.insert(2)
  $1
}
END
  stet check src/main.stet > log 2>&1
}

check_with_both_kinds '_ = reserved.withdraw([2])' || fail "a set with a reserve can withdraw"
check_with_both_kinds '_ = reserved.clear_below(3)' || fail "a set with a reserve can clear"
for misuse in '_ = plain.withdraw([1])' '_ = plain.clear_below(3)' 'plain.merge(reserved)' \
  'reserved.merge(plain)' 'reserved.items.push(1)' 'reserved.withdrawn.clear()' \
  'reserved.cut_off = none'; do
  if check_with_both_kinds "$misuse"; then fail "$misuse is refused"; fi
  grep -q 'main.stet:9:.*error' log || fail "$misuse is what's refused"
done
