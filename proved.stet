// The package's laws, each worded as the harm that mustn't happen. They're only here for their
// proofs, and the package's users can't import them. A release proves what this file imports.

// This line covers just what's imported here, so import each new file of laws. The same line in
// stableiid.stet doesn't reach them.
must be proved

import ./laws/derive
import ./laws/hashed_messages
import ./laws/table
