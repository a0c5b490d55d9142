#!/bin/sh
# Checks the memory that README.md promises: the record, the stack and the one buffer. Stet can't
# see its own stack, so this builds the package as a C library and measures it from outside.
set -eu

if ! command -v cc >/dev/null; then
  echo "there's no C compiler" >"$SKIP_FILE"
  exit 0
fi

out=tmp/footprint
stet build --lib c test/footprint/exports.stet --name probe -o $out

# Binding each symbol at the start keeps the loader's own frames off the measured stack.
cc -O2 -iquote $out test/footprint/measure.c $out/probe_rt.c $out/libprobe.a -pthread -o $out/measure
LD_BIND_NOW=1 $out/measure
