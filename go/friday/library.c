// Compiles the generated C files, which cgo would not find in a subfolder.
#include "lib/friday_rt.c"
#include "lib/friday_try.c"
