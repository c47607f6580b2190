# Order Book Lookback

A TCP server that tells analysts which orders were waiting at any instant of a market's day.
SPEC.md describes it, and NOTES.md has its rules.
