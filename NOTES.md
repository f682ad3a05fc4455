# Notes

## Rules that must always hold
1. **What's frozen.** A measure's baseline counts and swings never change once it starts, even if a tally is corrected.
2. **Success.** No fix is called a success before the required number of units has been made. None is offered as a standard if its defects didn't fall, or for only matching the untouched stations week by week.
3. **Overlaps.** Two measures that overlap on the same station and defect are always reported together, and neither gets sole credit. No stop parts a measure from one that has had results, unless we say `--correct`.
4. **Relapses and moves.** A fix whose defects have come back, by a rise or a fade, or seem to have moved downstream, even only possibly, is listed as such, and is never offered or adopted. That's listed even after the fix has become standard. Once the fall is beyond the swing, swing never takes a relapse or a move off the agenda. Nor do more defects at a later station, since the measure began, ever take its move off. README.md's known faults say where the program falls short of this.
5. **What we entered** is never lost, counted twice or half saved, and every change that's said to be made is in the book. Correcting one count never changes another, and a preview never changes the book.
6. **Leaving a station out** never changes another measure's figures or verdict. Once it's put back, the figures and verdicts are as if it had never been left out.

## Other rules

### Tallies and sheets
- Weeks run from Monday, and are numbered as in ISO 8601. One that hasn't begun in any time zone is refused.
- Names ignore case. Stations and defects have to be declared, so that a misspelling can't pass for a week with no defects.
- A count is from 0 to a trillion, which keeps every sum exact. A unit may have several defects, but a week with no units has none, and is left out of every comparison.
- Entering the same tally again changes nothing. A different one needs `--correct`, which changes only the units and the defects that it names. The others keep their counts, or stay not counted. Correcting the units to zero is refused if any defect would remain.
- In a repeated tally without `--correct`, a defect that's left out is taken as zero, unless the earlier tally didn't count it.
- A sheet's cells are separated by whichever comes first of a comma, a semicolon, a tab and a bar.
- A column that's missing from a sheet leaves that defect as it was. One bad row, or two rows for a station's week, refuses the whole sheet.

### Baselines and swing
- A baseline uses fewer weeks if there aren't enough. With none, `start` needs `--baseline-weeks 0`. Such a measure is never judged, and those that overlap it aren't ready until a whole trial after it's stopped.
- A swing's weeks are each station's own, whatever `--baseline-weeks` says. Six or more weeks with no defects are a measured swing of 1.0.
- A measure's own frozen swing is the one for beating untouched stations, and for excusing an earlier, harmful measure.
- "The defects fell, but not beyond the ordinary swing" needs a clear fall in all that's still down a quarter lately. A rise within the swing, or a fall within it that has since gone, is "no clear, lasting fall".
- The fall that `start` says would be clear goes by the required units alone, and not by the required weeks or any untouched station.

### Untouched stations
- An untouched station is one with no measure on the same defect in place since the baseline began. It counts up to the week in which it gets one.
- Untouched stations only show a trend if they had 10 of the defect in the baseline, and 10 would be expected since. A rise there never earns a fix credit. The agenda says which comparisons it couldn't make.
- If untouched stations count only some of the weeks, and fell by a quarter in those, the fix has to be a quarter below them in those same weeks too.
- Week by week, each untouched station's fall is worked out twice, with both stations' weeks weighted by the measure's station's output and then by its own, and the smaller is taken. In the first, a week in which it would expect less than one defect gets its average rate, for the baseline or since.
- Untouched stations that all matched a fall in every week that they counted are taken to have fallen just as far in those weeks, whether their output was even, uneven or very small. A match is that no week since was better, next to theirs, than any week of the baseline.
- The `Untouched` row gives the fall week by week too, but only if that's what holds the fix back.
- `exclude` and `include` refuse, in this order, an unknown measure, an unknown station, a stopped or canceled measure, and the measure's own station. Repeating either prints the usual line and changes nothing.
- The `Left out` row never comes without `Untouched`. It lists every station that's out, in line order, even one that wouldn't have been compared anyway.

### Relapses and moves
- A relapse or a move is reported even during the trial, and until the latest weeks show that it's over. For a move those are the later station's own latest weeks, as many as make a whole trial there.
- Exactly half of a gain is enough for a relapse, and exactly a quarter of a fall for a move. Both are compared to 13 digits.
- An item appears once. One that has both a relapse and a move shows both, and its verdict and section go by the first of relapse, move, possible relapse and possible move.
- For a relapse, the fall that has to be beyond the swing is the one before it. After 26 baseline weeks about 100, with a swing of 2.5, one week at 50 isn't beyond the swing. So nine more at 75 are no relapse, and the fix can be adopted.
- Each week is tried as the one in which the defects came back. Of those that make a relapse, even a possible one, it's dated to the one with the sharpest rise. It's only possible if none of them begins a fade or a rise beyond the swing.
- A fade's two trials may begin with a good week. So after 40, three weeks at 27 and five at 36 are already a relapse, dated to the last week at 27.
- A move shows every later station that clearly rose, even within its swing, and none of those is untouched. It's only possible unless the rises that are beyond their swings make a move by themselves.
- In each of a later station's two checks, its last few weeks (as many as the measure's "Lately") count if they're a clear rise. Its latest whole trial counts too, if that's up at all, and either it or all of the weeks together are a clear rise. In a tie, the `At` row prefers the weeks that both counted, and then the last few.
- In sizing a move, a change in defects a week is the change in rate, times that station's average units a week in the weeks behind that rate. Weeks in which it made nothing, or didn't count the defect, are left out.

### Stopping and canceling
- A standard overlaps a later measure, since it's still in place. So does one that was stopped, if the two shared even one week.
- A measure has results once its station has a working week, after the one in which it began, that counts its defect. That's so even if it had stopped by then. It has had results even if they've since been erased or corrected.
- A stop may be dated before results that are already in. Whether it needs `--correct` goes by the results of the measures that it would no longer share a week with, and not by its own. The refusal names just those that have had results, in the order entered, and so does the second line that `stop --correct` then prints.
- A stopped measure isn't judged. `unstop` puts it on trial, even if it was standard.
- A measure can only be canceled if it has never had results. It then overlaps nothing, but keeps its name and its baseline. One that's started by mistake, for weeks that are already tallied, can only be stopped, and stays in the book's items.
