#include "lib/phrasebook_rt.c"
#include "lib/phrasebook_try.c"
