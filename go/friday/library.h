#include "lib/friday.h"

// The generated header also defines this type's name as a macro. cgo then sees one meaning in the
// Go files that use the name and another in those that don't, and refuses to build.
#undef friday_Text
