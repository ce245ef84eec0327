# Notes

## Rules that must always hold
1. I'm never asked to pipette an amount that the named pipette can't measure. Every amount is a whole number of microliters.
2. No tube overflows.
3. No tube is drawn below its unusable remainder, and nor is the stock. No tube is drawn from before it's made.
4. Every target's concentration, worked out in exact fractions, is within its tolerance.
5. I get every target that I asked for, and enough of it. Otherwise I get no steps at all.
6. I'm never given steps that the old checker rejects.
7. The steps never use more stock than the old separate chains would, if those keep rules 1 to 5.
8. No volume takes more than twice the fewest fills, plus five, and exact pipettes take the fewest. This outranks rule 7, so chains that need more fills than that to be accurate count as unsafe.
9. As long as each pipette stays within its stated error, rules 2 to 5 hold however the fills err, and no target is further off than its "at worst" figure. Reaching a limit exactly is allowed.
10. A tube is mixed after everything has gone into it, and before anything is made from it. Rules 1, 3 and 9 hold for what's drawn to mix it, though that's put back.
11. A unit that README.md lists as a refused logarithm never gets steps.

## Other rules
### Choosing a plan
- Less stock always wins, even if saving 1 µL takes another tube. Stock is counted by the pipettes' settings, among the plans that are safe at worst.
- There's one kind of tube, and as much diluent and as many tubes as the plan needs. The count of tubes includes the targets, and not the stock's.
- A target may be made in a larger volume than was asked for, where the pipettes need that or it comes closer.
- The targets that have routes never need more stock together than those routes would take apart.

### The old module
- If the search has nothing as cheap as the old chains, and those keep the rules, their steps are printed, and the output says so.
- The old chains keep their tubes and volumes, but each volume is measured as the tree's are, before they're replayed. Chains that are unsafe as the old module built them are left as they are.
- If the old builder has no chain for a target, or its chains overdraw the stock, the comparison says so, and the tree's steps are still printed.
- If the old checker rejects the cheaper safe plan, no steps are printed, even if it passes the other, since the two checkers should never disagree.

### Pipetting
- A volume that needs more than several fills of one pipette and one fill of a second counts as unmeasurable. Of the ways to measure a volume that keep rule 8, the one with the least error is used, and then the one with the fewest fills. That holds even if the job then needs more stock, or is refused.
- Each fill errs on its own, and its source loses what it really moves. If any pipette has an error, even one that isn't used, every target has an "at worst" figure. That figure and the target's own error are printed rounded up, to four decimal places.
- A mixing line draws the most that keeps rule 10 and is no more than half of the tube. Of the pipettes that can draw that, it names the one with the smallest `max_ul`, and the first listed on a tie. If no amount will do, it says to mix without a pipette.

### Jobs that are refused
- A job is refused if it has an unknown field, no pipette or no target, or a `mix_times` of `null`.
- A name can't be blank, be repeated or have control characters. Two names are the same if they differ only in spacing, in invisible characters, or in how an accent or µ was typed. Case counts, and so does the alphabet.
- A unit begins with a letter, `10^` or one of `% ‰ ° × * / # [`. So `"1 500 U/mL"` and `"1 ½ X"` are refused, and not read as 1 of `500 U/mL` or of `½ X`.
- A target can't be stronger than the stock, even within its tolerance, and has to fit in a tube with the remainder.
- A pipette's `min_ul` and `max_ul` have to be multiples of its `step_ul`.
- A tolerance has to be under 100%, so that plain diluent never passes as a target.
- No volume may be over 1,000 liters, which keeps the arithmetic on volumes in range.
