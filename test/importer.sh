#!/bin/sh
# Releases a new program that uses the package with payload types of its own. That mustn't make it
# repeat the package's proofs, which would slow its release and could stop it.
set -eu

package=$PWD
folder=$(mktemp -d)
trap 'rm -rf "$folder"' EXIT
cd "$folder"
stet new . tool empty
stet add "$package" local/firstpress
cat > src/main.stet <<'STET'
import local/firstpress { Layer }

data Bid { price: F64 }

fn main() {
  var layer = Layer<F32, Bid>.new(2, 8, :ranked([1, 0]))
  layer.capture(1, 7.5)
  layer.run_core(1, raw => Bid { price: F64(raw) })
  if layer.receive() is some(:event(event)) { Console.print("{event.value.price}") }
}
STET

stet release > report 2>&1 || { cat report; exit 1; }
if grep '^Proved' report; then exit 1; fi
test "$(out/main)" = 7.5
