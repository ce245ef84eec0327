# Notes

## Open questions
- **Where is the old Python module?** SPEC.md speaks of one, but none came with it. The project has a stand-in, written from SPEC.md's description. The comparison only says something about the lab's real module once that takes its place.
- **Which matters more, stock or tubes?** The stock is called expensive, so less stock always wins, even if saving 1 µL takes another tube. Tubes only break ties.
- **May one target be made from another?** Not today. Only the stock and intermediate tubes are drawn from, so nobody opens a finished target again.
- **Does a target's volume include the unusable remainder?** No. The remainder comes on top, so that all of the volume can be pipetted out.

## Rules that must always hold
1. I'm never asked to pipette an amount that the named pipette can't measure. Every amount is a whole number of microliters.
2. No tube overflows.
3. No tube is drawn below its unusable remainder, and nor is the stock. No tube is drawn from before it's made.
4. Every target's concentration, worked out in exact fractions, is within its tolerance.
5. I get every target that I asked for, and enough of it. Otherwise I get no steps at all.
6. I'm never given steps that the old checker rejects.
7. The steps never use more stock than the old separate chains would, if those keep rules 1 to 5.
