# Notes

## Open questions
- **What is the angle limit for each spoke count?** SPEC.md gives no figures. A pattern's angle is
  taken to be 720° × crosses ÷ spokes, and the limit to be 90° at every count, where a spoke lies
  along the flange's edge. So 32 spokes allow 3-cross and 36 allow 4-cross, but 24 don't allow
  3-cross, which some builders do lace.
- **What does the catalog's API look like?** SPEC.md doesn't say, so this program has its own, which
  has to be checked against the shop's server.
- **What is the tolerance?** It's 1 mm either way, unless the builder gives another.

## Rules that must always hold
1. Each side's length is right for its hub, rim, pattern and offset.
2. A cross pattern is accepted only if its angle is below the limit, and a wheel that's rejected
   for its pattern names that pattern.
3. I'm given the nearest stocked length within tolerance, the shorter one on a tie, and none if
   none is within tolerance.
4. Every wheel is either on the cut list with all of its spokes, or flagged with none of them.
5. The catalog is never asked faster than its stated rate.
6. A model is asked for once while it's cached, and a cached model is never used after it expires.
