# Notes

## Open questions about the spec
- **Is a sample's length what was drilled, or what was recovered?** Here it's what was drilled, from its top to its bottom. A 2 m sample of which 1.5 m came up weighs 2 m, and the loss shows in the zone's recovery.
- **Where does the hole begin and end?** Here, at the top of the shallowest row and the bottom of the deepest, so it needn't begin at 0. Core that was lost at either end needs a row with nothing recovered.
- **Does a refusal rule out one depth, or the change in the rock there?** Here, the change. Otherwise the next strongest proposal would nearly always be the same contact, one sample away.
- **What is the minimum thickness?** Here the engineer chooses it at the start, and it's 2 m unless she does.

## Rules that must always hold
1. My zones cover the hole exactly, in whole centimeters, with no gap and no overlap.
2. No zone is thinner than my minimum, whatever I accept or shift.
3. A boundary that I accepted stays where I put it, and there's none that I didn't accept.
4. An average is weighted by sample length. Lost core and readings that weren't taken never count as zero.
5. A zone's recovery is the core that really came up from it.
6. I'm always offered the strongest boundary that's left, and never one that I refused.
