#!/bin/sh
# Runs test/large_classes.py with each class and variable as a feature of its own. That takes over a minute, so the
# gate doesn't. After `stet build`, run `slow/many_features.sh tmp/main`.
set -e

program=$(realpath "$1")
script=$(realpath "$(dirname "$0")/../test/large_classes.py")
folder=$(mktemp -d)
trap 'rm -r "$folder"' EXIT
cd "$folder"
PROGRAM=$program FEATURES=3000 python3 "$script"
