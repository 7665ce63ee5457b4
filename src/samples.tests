// The editions in samples/, which README.md's examples load.

pub const ordinary: [u8] = embed "../samples/ordinary.txt"
pub const large_print: [u8] = embed "../samples/large-print.txt"
pub const simplified: [u8] = embed "../samples/simplified.txt"
