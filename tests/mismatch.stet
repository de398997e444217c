// How the programs that the scripts in test/ run say that a check failed.

pub data Mismatch { what: Text }
