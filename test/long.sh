#!/bin/sh
# Runs the programs in checks/ as optimized builds. Only those have the real vector code, and a
# development build takes thirty times as long.
set -eu

folder=$(mktemp -d)
trap 'rm -rf "$folder"' EXIT
for name in trusted long decimals to_floats; do
  stet build "checks/$name.stet" -o "$folder/$name"
  "$folder/$name"
done
