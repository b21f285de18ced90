#!/bin/sh
# Runs the audits of the mechanisms over 100 seeds, where the gate only has time for three. Run it
# from the project's top after any change to the search. It takes about fifteen minutes.
set -e
mkdir -p tmp
for name in known_mechanisms held_out_mechanisms faint_leaks large_datasets own_inputs; do
  stet build "test/$name.stet" -o "tmp/$name"
  "tmp/$name" 100
done
