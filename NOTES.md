# Notes

## Open questions about the spec
- **Does the least reheating matter more than the least energy?** SPEC.md asks for the least
  reheating, so it does here. A plan may take in more outdoor air, and use more electricity in all,
  to save a little reheating.
- **What if no plan suits every room?** The plan with the fewest rooms outside their range wins,
  and then the one whose rooms are nearest to it. Reheating only counts after that.
- **How is the coil controlled?** SPEC.md doesn't say. Here its water flow is steady, and a mixing
  valve sets the water's temperature. A coil with a throttling valve would have other rows wet.

## Rules that must always hold
1. No room's fresh air is cut below its pupils' allowance.
2. Air is never reported above saturation.
3. Every coil row is labeled either wet or dry, and only a wet row drains water.
4. Every room that misses its comfort range is listed once, and no other room is listed.
5. No heat or water appears or vanishes: what enters the school leaves it.
6. Of the plans that were tried, none is as comfortable as the reported one with less reheating.
