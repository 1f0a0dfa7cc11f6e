#!/bin/sh
# Adds the library to another project, as a travel site would, and runs README.md's example there.
set -eu
library=$(cd "$(dirname "$0")/.." && pwd)
scratch=$(mktemp -d)
trap 'rm -r "$scratch"' EXIT

stet new "$scratch/site" tool empty > /dev/null
cd "$scratch/site"
stet add "$library" travel/stars
cp "$library/examples/scheme.json" "$library/examples/seaview.json" src/
sed -n '/^    import time$/,/^    }$/s/^    //p' "$library/README.md" > src/main.stet
cat >> src/main.stet <<'END'

const scheme: Str = embed "scheme.json"
const seaview: Str = embed "seaview.json"

fn main() {
  (now, next) = now_and_next(scheme, seaview, time.Date { year: 2027, month: 1, day: 7 })
  Console.print("{now} and then {next else now}")
}
END

[ "$(stet run)" = "2 and then 3" ]
