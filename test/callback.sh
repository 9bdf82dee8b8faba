#!/bin/sh
# Follows the README's advice for an audio callback, in a user's project. `claim never allocates`
# has to hold with two buffers, and to catch one list that's passed as both.
set -e

package=$(pwd)
project=$(mktemp -d)
trap 'rm -rf "$project"' EXIT
cd "$project"
stet new . tool empty
stet add "$package" dsp/spectrum

# Proves a callback that converts the list named $1 into `output`.
prove_callback() {
  cat > src/main.stet <<END
import dsp/spectrum { Layout }

const full = Layout { bins: :full }
const centered = Layout { bins: :centered }

data Buffers { input: List<F32>, output: List<F32> }

fn on_audio(edit buffers: Buffers) {
  claim never allocates

  spectrum.convert_into(buffers.$1, full, edit buffers.output, centered, length: 256)
}

fn main() {
  var buffers = Buffers { input: List.filled(512, 0), output: List.filled(512, 0) }
  on_audio(edit buffers)
}
END
  stet prove --thorough
}

prove_callback input
if prove_callback output > report.txt 2>&1; then
  echo "a call in place passed for one that never allocates"
  exit 1
fi

cat report.txt
grep -q 'may-allocate.*copies a `List<F32>`' report.txt
