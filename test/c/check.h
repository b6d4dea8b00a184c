// Stops a test at the first thing that isn't so.
#ifndef CHECK_H
#define CHECK_H

#include <stdio.h>
#include <stdlib.h>

static int ride_number;

#define CHECK(condition) \
  do { \
    if (!(condition)) { \
      fprintf(stderr, "%s:%d: ride %d: %s\n", __FILE__, __LINE__, ride_number, #condition); \
      exit(1); \
    } \
  } while (0)

#endif
