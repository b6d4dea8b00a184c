// Compares the scooters in variants.h, in each of the trials in trials.h. Prints a table for each
// trial, and writes its chart (.svg) and its samples (.csv) to a folder.
#include <stdio.h>
#include "comparison/run.h"
#include "trials.h"
#include "variants.h"

int main(int argc, char **argv) {
  if (argc != 2) {
    fputs("usage: compare FOLDER\n", stderr);
    return 2;
  }

  Variant variants[MAX_VARIANTS];
  int count = list_variants(variants);
  run_comparison(argv[1], trials, COUNT(trials), variants, count);
  return 0;
}
