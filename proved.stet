// Stet gives a package's users only the modules that the library or this file imports. So a proof
// that nothing calls is listed here, where their `stet prove deps` finds it.

import ./changed_blocks_proof
