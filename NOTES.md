# Notes

## Open questions about the spec
- **What do the hosts speak?** The spec names no API, so README.md defines a small one in JSON.
- **Who declares a wafer's grid?** Here the product file does, beside the bin table, and it holds for every wafer of the lot. A host can't widen it.
- **What if one pass lists a die twice?** The second reading isn't from a later pass, so it's refused and reported, and the first stands. If that first bin is retestable, a later pass may replace it, even if the refused reading was final.
- **Does a die outside the grid spoil its pass?** Here only that die is rejected, and the rest of the pass is accepted.

## Rules that must always hold
1. A final bin is never overwritten. Only a later pass replaces a die's bin, and only if that bin is retestable.
2. Every retest that wasn't applied is reported.
3. A die outside the wafer's grid is reported, and is never on the map.
4. Every die on the grid that any pass tested has exactly one bin, shown with the pass that set it.
5. No host gets more requests than its own limit, or any request while it has asked us to back off, whatever the other hosts do.
6. I never get a map that lacks a pass because a host failed.
