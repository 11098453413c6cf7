# Notes

## Open questions
- **What is the angle limit for each spoke count?** SPEC.md gives no figures. A pattern's angle is
  taken to be 720° × crosses ÷ spokes, and the limit to be 90° at every count, where a spoke lies
  along the flange's edge. So 32 spokes allow 3-cross and 36 allow 4-cross, but 24 don't allow
  3-cross, which some builders do lace.
- **What does the catalog's API look like?** SPEC.md doesn't say, so README.md gives the one that's
  assumed, including where the server states its rate. Check it against the shop's server.
- **What is the tolerance?** It's 1 mm either way, unless the builder gives another.
- **Does the rate cover several builders at once?** Each run keeps to it alone. Runs that overlap
  can't see each other's requests, and rely on the server's refusals to slow them. A run that follows
  one that was killed, or that never got the rate, may also ask too soon. The other choice is a file
  that the runs share.
- **May a refused request for the rate be repeated before the rate is known?** It is, if the server
  says when, and at least 1, 2 and 4 s later. That can exceed a rate of less than one a second. The
  other choice is to fail the run at the first refusal.
- **May requests come in bursts?** They don't, so at 1,000 an hour one wheel takes 11 s, and at 100 a
  day it takes 43 minutes. Bursts would be quicker, but runs that follow one another could then exceed
  the rate. The rate is read once, so a change during a run isn't seen.
- **What if a wheel's hub and rim can't both be fresh at once?** The wheel then uses answers that were
  fetched for it, and never ones that an earlier wheel left. If they don't last from one request to
  the next, one may have expired by a gap and a request. One that mustn't be stored, or that had
  expired when it arrived, is held for as long as the other takes, even through a long Retry-After.
  The other choice is to refuse the whole batch.
- **Is an answer with an old Date and no Age still fresh?** It's taken to be, since the two clocks may
  differ. So a proxy that doesn't add Age can prolong a model. The other choice is to trust the
  builder's clock, which would stop the caching if it ran ahead.
- **Should the cache outlast a run?** It doesn't: each run starts with an empty one.

## Rules that must always hold
1. Each side's length is right for its hub, rim, pattern and offset.
2. A cross pattern is accepted only if its angle is below the limit, and a wheel that's rejected
   for its pattern names that pattern.
3. I'm given the nearest stocked length within tolerance, the shorter one on a tie, and none if
   none is within tolerance.
4. Every wheel is either on the cut list with all of its spokes, or flagged with none of them.
5. The catalog is never asked faster than its stated rate.
6. A model is asked for once while it's cached, and a cached model is never used after it expires.

## Other rules
- Half of the hub's spoke hole comes off each length. The hole is 2.6 mm if the catalog doesn't say.
- A length is rounded to 0.01 mm before it's compared with the stock. Stocked lengths and the
  tolerance have at most two decimals, and a length exactly at the tolerance is within it.
- A wheel is also flagged if its spoke count is odd, its hub or rim is unknown or has an unusable
  entry, a flange doesn't fit inside the rim, or the rim's holes aren't between the flanges.
- A stock file's lines may end in LF, CR LF or CR.
- Lengths are listed shortest first, and wheels in the batch's order.
- A malformed row, an unknown column or a repeated wheel name refuses the whole batch before any
  request. So does a count of spokes or crosses over 1,000, or an offset over 10 m.
- A model's name goes to the catalog as it's written, apart from spaces around it.
- Requests are spaced evenly, with no bursts, and a run waits out one more gap before it exits.
  Requests for the rate come before it's known, so a gap for each of them is waited out afterward.
- A lookup that times out (10 s), breaks off or gets 408, 429, 500, 502, 503 or 504 is tried four
  times in all. The waits are 1, 2 and 4 s, or what Retry-After asks for, up to a day. The request for
  the rate is only repeated after a Retry-After, and waits for the longer of the two. A Retry-After
  date goes by the server's clock. Redirects aren't followed.
- An entry that comes with no length and isn't JSON is taken to have broken off.
- If the catalog still gives no answer, no cut list is printed, not even part of one.
- A model expires as its Cache-Control, Expires and Age headers say, or else after ten minutes. An
  unknown model is cached in the same way. A limit that can't be read expires it at once.
- A model is used when its wheel's lengths are worked out, and not when the list is printed. A hub or
  rim that expires while its wheel waits for the other is asked for again, until both are fresh or
  both have been renewed with no retry. After eight renewals for one wheel, the catalog has failed.
- An answer that has already expired when it arrives isn't cached, and serves one wheel.
- The cache holds 10,000 hubs and 10,000 rims, and then drops the one that was used longest ago.
