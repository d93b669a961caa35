#!/bin/sh
# Adds the package to a new program as README.md says to, and releases that program. A release asks
# things of a package that neither its own checks nor `stet run` do.
set -eu

package=$PWD
work=$(mktemp -d)
trap 'rm -rf "$work"' EXIT

# Prints one of README.md's code blocks in a language, counting from 1.
readme_block() {
  awk -v opening="\`\`\`$1" -v wanted="$2" '
    $0 == "```" { inside = 0 }
    inside { print }
    $0 == opening && ++seen == wanted { inside = 1 }
  ' "$package/README.md"
}

stet new "$work/app" tool empty
cd "$work/app"
stet add "$package" scope/journeys

# Each example has to work as it's shown, and with the line that README.md says a caller may add.
for example in $(seq "$(grep -c '^```stet$' "$package/README.md")"); do
  for declaration in '' 'must only panic explicitly'; do
    echo "README.md's example $example $declaration"
    { echo "$declaration"; readme_block stet "$example"; } > src/main.stet
    stet release
    out/main > "$work/printed"
    readme_block text "$example" | diff - "$work/printed"
  done
done

# A release only looks at the code that's called, and at generic code only for the types that it's
# given. So this calls every query, for each kind of node.
echo "Every query, for each kind of node"
cat > src/main.stet <<'END'
must only panic explicitly

import scope/journeys { Connection, Journey, Network }

data Berth { port: Text, number: u8 }
type Place = sea | inside(Text, Place)

fn has_right_answers<Node: Key + Copy + Owned>(a: Node, b: Node) -> Bool {
  times = Map<Node, Int>.of_pairs([(a, 0), (b, 0)])
  network = Network.new(times, [Connection { from: a, to: b, departs: 1, arrives: 3 }])
  only = Journey { departs: 1, arrives: 3, legs: [0] }
  network.earliest_arrival(a, b, 0) == only
    and network.latest_departure(a, b, 9) == only
    and network.quickest(a, b, 0)?.duration() == 2
    and network.profile(a, b, 0, 9) == [only]
    and network.reachable(a, 0).values() == [0, 3]
}

fn stays_aboard<Node: Key + Copy + Owned>(a: Node, b: Node) -> Bool {
  times = Map<Node, Int>.of_pairs([(a, 9), (b, 9)])
  connections: List<Connection<Node>> = [
    Connection { from: a, to: a, departs: 1, arrives: 2 },
    Connection { from: a, to: b, departs: 2, arrives: 3 },
  ]

  network = Network.with_runs(times, connections, [[0, 1]], no_boarding: [1], no_getting_off: [0])
  journey = network.earliest_arrival(a, b, 0) else return false
  network.changes(journey) == 0 and network.rides(journey).map(ride => ride.legs) == [[0, 1]]
}

fn stops_over<Node: Key + Copy + Owned>(a: Node, b: Node) -> Bool {
  times = Map<Node, Int>.of_pairs([(a, 0), (b, 5)])
  network = Network.new(times, [
    Connection { from: a, to: b, departs: 1, arrives: 3 },
    Connection { from: b, to: a, departs: 4, arrives: 6 },
    Connection { from: b, to: a, departs: 8, arrives: 9 },
  ])

  network.stop_over(a, b, a, 0, 1)?.journey == Journey { departs: 1, arrives: 9, legs: [0, 2] }
}

fn use_everything<Node: Key + Copy + Owned>(a: Node, b: Node) {
  is_right = (has_right_answers(a, b) and stays_aboard(a, b) and stops_over(a, b)) catch _ {
    panic("a valid call failed")
  }

  if not is_right { panic("wrong answer") }
}

fn main() {
  use_everything<Int>(1, 2)
  use_everything<Text>("a", "b")
  use_everything<(Int, Text)>((1, "a"), (1, "b"))
  use_everything<List<Int>>([], [0])
  use_everything<Int?>(none, some(0))
  use_everything<Place>(:sea, :inside("Mull", :sea))
  use_everything(Berth { port: "Oban", number: 1 }, Berth { port: "Oban", number: 2 })
}
END
stet release > "$work/report" || { cat "$work/report"; exit 1; }
out/main

# This program has no claims, so any that were proved are the package's, which takes a minute.
if grep 'Proved .* claims' "$work/report"; then
  echo "An importer's release had to prove the package's claims"
  exit 1
fi
