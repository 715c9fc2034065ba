#!/bin/sh
# Builds test/large with and without AVX-512, and runs each build.
set -e

folder=$(mktemp -d)
trap 'rm -r "$folder"' EXIT

for option in "" --no-avx512; do
  stet build test/large/main.stet $option -o "$folder/large"
  "$folder/large"
done
