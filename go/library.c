#include "lib/retrace_rt.c"
#include "lib/retrace_try.c"
