#!/bin/sh
# Runs test/run.py with a tensor of over 2^32 elements, which takes minutes in a development build.
# Set PROGRAM to the built program's absolute path.
set -eu

script=$(cd "$(dirname "$0")/../test" && pwd)/run.py
folder=$(mktemp -d)
trap 'rm -rf "$folder"' EXIT
cd "$folder"
LARGE_COUNT=4294967297 "$script"
