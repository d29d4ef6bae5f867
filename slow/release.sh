#!/bin/sh
# Makes a release for C, and checks that its header calls every claim proved, as README.md does.
# Run it in the package's folder.
set -eu

stet release aircheck.stet --lib c -o dist/release
grep -q 'Claims proved about the Stet source' dist/release/aircheck.h
if grep -A 5 'Claims stated in the Stet source, and not proved' dist/release/aircheck.h; then exit 1; fi
