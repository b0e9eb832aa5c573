// Stable, opaque IPv6 interface identifiers, by the method of RFC 7217.

pub module

must be proved

import ./prefix as prefixes

pub type Length = prefixes.Length

pub type Prefix = prefixes.Prefix
pub type BadPrefix = prefixes.BadPrefix
