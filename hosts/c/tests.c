// Tests the library as a C program sees it.
#include <math.h>
#include <stdio.h>
#include <stdlib.h>

#include "crate.h"

#define EXPECT(condition)                                     \
  do {                                                        \
    if (!(condition)) {                                       \
      printf("%s:%d: %s\n", __FILE__, __LINE__, #condition);  \
      exit(1);                                                \
    }                                                         \
  } while (0)

static void test_dew_point(void) {
  crate_Climate gallery = {.celsius = 20, .humidity_percent = 50, .pressure_hpa = 1013};
  EXPECT(fabs(crate_dew_point(&gallery) - 9.3) < 0.05);
}

int main(void) {
  test_dew_point();
  puts("The C tests passed.");
}
