# Notes

## Open questions
- **Where is the old Python module?** SPEC.md speaks of one, but none came with it. The project has a stand-in, written from SPEC.md's description. The comparison only says something about the lab's real module once that takes its place.
- **Which matters more, stock or tubes?** The stock is called expensive, so less stock always wins, even if saving 1 µL takes another tube. Tubes only break ties.
- **May one target be made from another?** Not today. Only the stock and intermediate tubes are drawn from, so nobody opens a finished target again.
- **Does a target's volume include the unusable remainder?** No. The remainder comes on top, so that all of the volume can be pipetted out.
- **Should only listed units be allowed?** Today a unit that the program doesn't know is taken to be linear, so that half the number means half the strength. It refuses the logarithms that it can recognize, but any other scale that isn't linear could get wrong steps. A fixed list would stop that, and would refuse some good jobs.
- **Should the amount of pipetting count?** Not today. With 50 mL tubes, 100 µL of 400 nM from 10 mM is made as 50 mL, in 51 transfers, to save one tube. Counting transfers, or limiting a target's volume, would take more tubes.
- **Is a search that can miss good enough?** It mostly tries round intermediates. Exactly 54.3 µM from 1 mM takes 36 µL of stock, where 15 in 250 and then 181 in 200 would take 15. With 50 µL tubes and a pipette of 10 µL or more, it finds no way to make 45 µL of 55% of the stock to within 1%, though 39 in 50 and then 35 in 50 would do. Trying every intermediate would find more, and be far slower.

## Rules that must always hold
1. I'm never asked to pipette an amount that the named pipette can't measure. Every amount is a whole number of microliters.
2. No tube overflows.
3. No tube is drawn below its unusable remainder, and nor is the stock. No tube is drawn from before it's made.
4. Every target's concentration, worked out in exact fractions, is within its tolerance.
5. I get every target that I asked for, and enough of it. Otherwise I get no steps at all.
6. I'm never given steps that the old checker rejects.
7. The steps never use more stock than the old separate chains would, if those keep rules 1 to 5.

## Other rules
- If the search has nothing as cheap as the old chains, and those keep the rules, their steps are printed, and the output says so.
- If the old builder has no chain for a target, or its chains overdraw the stock, the comparison says so, and the tree's steps are still printed.
- If the old checker rejects the cheaper safe plan, no steps are printed, even if it passes the other, since the two checkers should never disagree.
- If there's too little stock, the refusal gives the least that either the tree or the chains would need.
- The same job always gets the same steps.
- There's one kind of tube, and as much diluent and as many tubes as the plan needs. The count of tubes includes the targets, and not the stock's.
- A volume may take several fills of one pipette, and one fill of a second. A volume that needs more than that counts as unmeasurable.
- A target may be made in a larger volume than was asked for, where the pipettes need that or it comes closer.
- A target's error is printed rounded up, to four decimal places.
- A job is refused if it has an unknown field, no pipette or no target, or a name that's blank, repeated or has control characters.
- Two names are the same if they differ only in spacing, in invisible characters, or in how an accent or µ was typed. Case counts, and so does the alphabet.
- A unit begins with a letter, `10^` or one of `% ‰ ° × * / # [`. So `"1 500 U/mL"` and `"1 ½ X"` are refused, and not read as 1 of `500 U/mL` or of `½ X`.
- A unit is refused as a logarithm if it's `pH` or `dB`, has the word `ln`, or has a word that begins with `log` or `lg`.
- A job is refused if a target is stronger than the stock, even within its tolerance, or doesn't fit in a tube with the remainder.
- A pipette's `min_ul` and `max_ul` have to be multiples of its `step_ul`.
- A tolerance has to be under 100%, so that plain diluent never passes as a target.
- No volume may be over 1,000 liters, which keeps the arithmetic on volumes in range.
