// The sample comparison, with the changes to its variants and trials that test/comparison.py has
// written to changes.inc.
#ifdef SPY_LOG
#include "spy.h"
#endif

#include <assert.h>
#include "comparison/run.h"
#include "trials.h"
#include "variants.h"

int main(int argc, char **argv) {
  assert(argc == 2);
  Variant variants[MAX_VARIANTS];
  int count = list_variants(variants);
#include "changes.inc"
  run_comparison(argv[1], trials, COUNT(trials), variants, count);
  return 0;
}
