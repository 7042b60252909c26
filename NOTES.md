# Notes

## Open questions about the spec
- **May the crew talk freely at sea?** Free talk would undo the limit on sharing, so `say` works only ashore. At sea the crew can share, point at a square and vote.
- **Should the possible positions show during the voyage?** The spec has no position marker and shows them at the end, so keeping track is left to the crew.
- **Is "we haven't landed yet" a clue?** Nobody shared it, so the review doesn't use it. A square beside the goal can stay possible while the voyage goes on.

## Rules that must always hold
1. What I sense is true: it follows from the canoe's place and heading, and an island between me and a swell blocks it.
2. The possible positions always include the place where we really were.
3. The review narrows our position only by the clues that we shared.
4. Nobody sees the canoe before the voyage ends, and nobody hears my observation unless I share it.
5. We never share more observations than the limit, and a refused share costs nothing.
6. Every voyage can be won, and a crewmate who leaves or falls silent can't strand the rest.

## Other rules
