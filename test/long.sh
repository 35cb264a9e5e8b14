#!/bin/sh
# Runs checks/long.stet as an optimized build. Only that has the real vector code, and a development
# build takes thirty times as long.
set -eu

folder=$(mktemp -d)
trap 'rm -rf "$folder"' EXIT
stet build checks/long.stet -o "$folder/long"
"$folder/long"
