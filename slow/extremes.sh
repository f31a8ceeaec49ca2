#!/bin/sh
set -e
# Sends the built server the files that cost it most. This takes several minutes, and about 10 GB of
# disk. Run it with the program's full path in PROGRAM and a free port in PORT.
script=$(cd "$(dirname "$0")/../test" && pwd)/largest.py
folder=$(mktemp -d)
trap 'rm -rf "$folder"' EXIT

for case in ${*:-most_genes most_namesakes largest_genes most_problems most_sequences \
  too_many_features only_blank_lines one_long_line one_byte_too_many usual_packed most_members \
  most_skipped_lines most_skipped_types}; do
  DATA="$folder/$case" "$script" "$case"
  rm -rf "${folder:?}/$case"
done
