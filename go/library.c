#include <phrasebook_rt.c>
#include <phrasebook_try.c>
