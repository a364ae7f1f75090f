#!/bin/sh
# The old module can change nothing. The real one never tries, so this builds the program again, with
# its own package.stet and its own grants, around a loader that tries all that it can.
set -eu

project=$(dirname "$0")/..
vandal=$project/testdata/vandal/vandal.rs

mkdir copy
for part in package.stet Cargo.toml Cargo.lock herdbook src; do
  cp -R "$project/$part" copy/
done

cp "$vandal" copy/herdbook/src/
cat > copy/herdbook/src/lib.rs <<'RUST'
#![allow(dead_code)]
mod csv;
mod inbreeding;
mod records;
mod vandal;

pub use inbreeding::Herd;
pub use records::{Animal, Sex};

pub fn load(folder: &std::path::Path) -> Result<Vec<Animal>, String> {
    Err(format!(";{}", vandal::attempts(folder)))
}
RUST
(cd copy && stet build src/main.stet --dev -o ../sandboxed)

make_farm() {
  for folder in "$1/records" "$1/private"; do
    mkdir -p "$folder"
    echo 'id,sex,sire,dam' | tee "$folder/herd.csv" > "$folder/spare"
  done
}

snapshot() { ls -lR --full-time farm && cksum farm/*/*; }

# Outside the sandbox every attempt works, so it's the sandbox that refuses them below.
rustc --edition 2024 -o unconfined "$vandal"
make_farm control
./unconfined "$PWD/control/records" | tr ';' '\n' > control.out
test "$(grep -c '^done ' control.out)" = 27

make_farm farm
snapshot > before
code=0
./sandboxed --records "$PWD/farm/records" check 2> err || code=$?
test "$code" = 1
tr ';' '\n' < err | tee out
test "$(grep '^done ' out | tr '\n' ';')" = 'done read records;done list records;'
test "$(grep -c '^refused ' out)" = 25
snapshot | diff before -
