# Notes

## Open questions
- Does the limit on fills outrank rule 7? The old chains may be safe only because they fill an accurate pipette hundreds of times. The ticket says that the limit "holds even if a job then needs more stock, or is refused", so rule 15 wins, and those chains count as unsafe.
- Does `[pH]` begin with the word `pH`? It's taken not to, since it begins with a bracket, so it's still read as linear.

## Rules that must always hold
1. I'm never asked to pipette an amount that the named pipette can't measure. Every amount is a whole number of microliters.
2. No tube overflows.
3. No tube is drawn below its unusable remainder, and nor is the stock. No tube is drawn from before it's made.
4. Every target's concentration, worked out in exact fractions, is within its tolerance.
5. I get every target that I asked for, and enough of it. Otherwise I get no steps at all.
6. I'm never given steps that the old checker rejects.
7. The steps never use more stock than the old separate chains would, if those keep rules 1 to 5. If the pipettes err, the chains have to keep them when they're measured by rule 15, too.
8. Rules 2 to 5 hold however the fills err, as long as each pipette stays within its stated error. Reaching a limit exactly is allowed.
9. No target can be further off than its "at worst" figure.
10. A job whose errors are all 0 gets the same output as one that leaves them out, as quickly.
11. Rules 1, 3 and 8 hold for what's drawn to mix a tube, too, though it's put back.
12. Apart from the mixing lines, the steps and the comparison are just what they'd be without `mix_times`. A job without it has no mixing lines.
13. A tube's mixing line comes after everything has gone into it, and before anything is made from it.
14. A unit that's a logarithm, by the rule below, never gets steps.
15. No volume takes more than twice the fewest fills, plus five. With exact pipettes, it takes the fewest.

## Other rules
- Less stock always wins, even if saving 1 µL takes another tube. Stock is counted by the pipettes' settings, among the plans that are safe at worst.
- Only the stock and intermediate tubes are drawn from, and never a target.
- A target's volume comes on top of the unusable remainder.
- Each fill errs on its own, diluent too, and its source loses what it really moves.
- A job is refused if a pipette's error is negative, or is `min_ul` or more at `min_ul`.
- If the old checker passes a plan that error could break, its row says `passed, but unsafe with pipette error`, and its steps are never printed.
- The old chains keep their tubes and volumes, but each volume is measured as the tree's are, before they're replayed. Chains that are unsafe as the old module built them are left as they are.
- If the search has nothing as cheap as the old chains, and those keep the rules, their steps are printed, and the output says so.
- If the old builder has no chain for a target, or its chains overdraw the stock, the comparison says so, and the tree's steps are still printed.
- If the old checker rejects the cheaper safe plan, no steps are printed, even if it passes the other, since the two checkers should never disagree.
- If there's too little stock, the refusal gives the least that either the tree or the chains would need at worst, rounded up to a whole microliter.
- Where every pipette has a fixed volume, and a tube holds at most twenty whole fills of the smallest, a target is always found if one step, repeated any number of times, and then one more can safely make it. Such targets never need more stock together than those routes would take apart.
- The same job always gets the same steps.
- There's one kind of tube, and as much diluent and as many tubes as the plan needs. The count of tubes includes the targets, and not the stock's.
- A volume may take several fills of one pipette, and one fill of a second. A volume that needs more than that counts as unmeasurable.
- Of the ways to measure a volume that keep rule 15, the one with the least error is used, and then the one with the fewest fills. That holds even if the job then needs more stock, or is refused.
- A target may be made in a larger volume than was asked for, where the pipettes need that or it comes closer.
- With `mix_times`, every tube that gets diluent has a mixing line, and no other does. It draws half of the tube's volume, rounded down, or the largest `max_ul` if that's less. Its pipette has the smallest `max_ul` that holds that, and is the first listed on a tie.
- Where that would break rule 11, it draws the most that keeps the rule and is no more than half, with the smallest pipette that can. If there's no such amount, the line says to mix without a pipette.
- A job is refused if `mix_times` is there and isn't a whole number from 1 to 100, even if it's `null`.
- A target's error is printed rounded up, to four decimal places. So is its "at worst" figure, which every target has if any pipette has an error, even one that isn't used.
- A job is refused if it has an unknown field, no pipette or no target, or a name that's blank, repeated or has control characters.
- Two names are the same if they differ only in spacing, in invisible characters, or in how an accent or µ was typed. Case counts, and so does the alphabet.
- A unit begins with a letter, `10^` or one of `% ‰ ° × * / # [`. So `"1 500 U/mL"` and `"1 ½ X"` are refused, and not read as 1 of `500 U/mL` or of `½ X`.
- A unit is refused as a logarithm if it has the word `lg` or `ln`, has a word that begins with `log`, or begins with `lg`, in capitals or not. So is one that has a word that begins with `lg` in lower case, or that begins with the word `pH`, `PH`, `ph` or `dB`. A word is a run of letters.
- A job is refused if a target is stronger than the stock, even within its tolerance, or doesn't fit in a tube with the remainder.
- A pipette's `min_ul` and `max_ul` have to be multiples of its `step_ul`.
- A tolerance has to be under 100%, so that plain diluent never passes as a target.
- No volume may be over 1,000 liters, which keeps the arithmetic on volumes in range.
