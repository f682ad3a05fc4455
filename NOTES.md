# Notes

## Open questions
- **How many units are "required"?** The spec gives no number, so the circle names one for each measure as it starts, and can't change it afterwards.
- **Does a measure that has become standard overlap a later one?** It's taken to, since it's still in place. So does one that was stopped, if the two shared even one week.
- **Can a defect change its type as it moves downstream?** Only a rise in the same type at a later station is reported.

## Rules that must always hold
1. A countermeasure's baseline counts never change once it starts.
2. No fix is called a success before the required number of units has been made.
3. Two measures that overlap on the same station and defect are always reported together, and neither gets sole credit.
4. A fix is never offered as a standard if its defects didn't fall, have come back, or seem to have moved downstream.
5. A relapse is never left off the agenda, even after the fix has become standard.
6. What we entered is never lost, counted twice or half saved.
