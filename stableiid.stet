// Stable, opaque IPv6 interface identifiers, by the method of RFC 7217.

pub module

must be proved

import ./candidates
import ./prefix as prefixes

pub type Prefix = prefixes.Prefix
pub type Length = prefixes.Length
pub type BadPrefix = prefixes.BadPrefix
pub type Secret = candidates.Secret
pub type BadSecret = candidates.BadSecret
