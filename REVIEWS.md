# Reviews

Of the bugs below, 1, 5, 6 and 8 have been fixed, and there's now a rule for one bad week. Bugs 2, 3, 4, 7 and 9 were left as they were, though that rule also holds back bug 3's example.

## 2027-01-08, after `exclude` and `include`

Read all of the program, and ran the built one on README.md's demo and on each of its limits. Also tried:
- 600 random books, with idle, missing and uncounted weeks, and units from 1 to a trillion. None panicked. Leaving stations out never changed another measure's rows, and putting them back always restored the agenda.
- Odd names, and sheets with a byte-order mark, other separators, repeated rows or bad cells. `sheet` piped into `enter` changed nothing.
- A book that was cut short, one behind a link, and 51 commands at once. Nothing was lost.
- A book of 200 MB, with 20 years, 30 stations and 103 measures. A change took 1.4 s, and the agenda 0.8 s.

### Bugs, worst first

Run each in an empty folder. `weeks STATION FIRST N...` enters successive weeks of 1,000 units:

    weeks() { s=$1; w=$2; shift 2; for n; do fixhold tally 2025-W$w $s 1000 burr=$n; w=$((w+1)); done; }

**1. A move isn't seen in weeks when the fix's own station is idle or has no tally.** Press runs a batch, and weld works through it afterwards.

    fixhold init press weld -d burr
    weeks press 1 40 40 40 40 25 10 10 10
    weeks weld 1 10 10 10 10 10 10 10 10 60 60 60
    for w in 09 10 11; do fixhold tally 2025-W$w press 0; done
    fixhold start 2025-W05 press burr jig --units 3000
    fixhold agenda; fixhold adopt jig

- Right: jig is listed as moved downstream, and `adopt` is refused. Press fell by 30 per 1,000, and weld has been up by 50 for a whole trial. NOTES.md has a move go by "the later station's own latest weeks", and its rules 4 and 8 forbid the adoption.
- Seen: jig is ready, with `Untouched  unchanged at weld` and no warning, and is adopted. It's also ready if press has no tallies for W09 to W11, though the heading then says that the last is missing. With 10 burrs at press in those weeks, the move is listed.

**2. A useless measure gets credit for the end of a harmful one upstream.** The circle stops a fix that the agenda says moved its burrs to weld, and they go back to press.

    fixhold init press weld pack -d burr
    weeks press 1 40 40 40 40 25 10 10 10 10
    weeks weld 1 10 10 10 10 25 40 40 40 40
    weeks pack 1 20 20 20 20 20 20 20 20 20 20 20 20 20
    fixhold start 2025-W05 press burr jig --units 3000
    fixhold agenda
    fixhold stop 2025-W09 jig
    fixhold start 2025-W10 weld burr poster --units 3000
    weeks press 10 40 40 40 40
    weeks weld 10 10 10 10 10
    fixhold agenda; fixhold adopt poster

- Right: poster can't be told apart from jig's end, and `adopt` is refused. Weld's rate "had clearly risen under a measure that ran in the baseline and has since stopped" (README.md, "After a harmful measure"), as the first agenda says. It's only back to the 10 that it had before jig.
- Seen: poster is ready, "down 75%", with no mention of jig in its item, and is adopted.

**3. A useless measure gets credit for the end of a short harmful one at its own station.**

    fixhold init press -d burr
    weeks press 1 20 20 20 20 20 20 20 50
    fixhold start 2025-W07 press burr bad-oil --units 1000 --weeks 1
    fixhold agenda
    fixhold stop 2025-W08 bad-oil
    fixhold start 2025-W09 press burr poster --units 10000
    weeks press 9 20 20 20 20 20 20 20 20 20 20 20
    fixhold agenda; fixhold adopt poster

- Right: poster can't be told apart from bad-oil's end, and `adopt` is refused, by the same rule. The first agenda says of bad-oil, "The defects have clearly risen." Every other week is 20, so poster isn't below bad-oil's baseline.
- Seen: poster is ready, "down 27%", with no `Earlier` row, and is adopted.

**4. A good fix is held back by a stopped measure that did no harm.**

    fixhold init press -d burr
    weeks press 1 40 40 40 40 40 40 40 40 80 80 80
    fixhold start 2025-W05 press burr old --units 3000
    fixhold stop 2025-W08 old
    fixhold start 2025-W12 press burr jig --units 3000
    weeks press 12 38 38 38 38
    fixhold agenda; fixhold adopt jig

- Right: jig is ready. The rate never rose under old. It doubled after old had stopped, and fell only when jig began, so old's end can't explain the fall.
- Seen: "The defects fell, but perhaps only because another measure stopped", and `adopt` is refused. More weeks at 38 don't change that. If old stops after W07, jig is ready.

### For the owner to decide

Each of these was tried, and could mislead a meeting. All but the first two are named in README.md or NOTES.md. Counts are per 1,000.
- **A measure at an echo station gets the credit for a fix upstream.** A jig cuts press from 40 to 10, so inspect falls from 20 to 5, while weld stays level. A poster begun at inspect in the same week is ready, and its item doesn't mention the jig.
- **A fix that's slow to work can come and go without a relapse.** After a baseline of 40, ten weeks at 40, four at 10 and three at 40 are "no clear, lasting fall". It can't be adopted.
- **Leaving out every other station lets a fall of the whole plant be adopted.** After `include`, the fix stays under the standards, with the verdict "not clearly more than at untouched stations".
- **An outbreak at one untouched station hides a fall at another.** With one going from 40 to 70 and one from 40 to 10, the agenda says "unchanged" at both, and a fix that also went from 40 to 10 is ready.
- **A later station whose baseline weeks are entered after `start` is never checked for a move.** Weld went from 10 to 40, and the fix was ready. `start` warns of it, and the agenda says "no counts to check at weld".
- **A defect that changes type as it moves isn't seen.** Burrs at press went from 40 to 10 and dents at weld from 10 to 40, and the fix was ready.
- **`stop --correct` can leave one of two measures that were adopted together as the only standard,** with no mention of the other in its item.
- **With under 6 earlier weeks, batches pass for changes.** After 20, 140, 30 and 130, the weeks 20, 120 and 20 are a sure relapse.
- **A blank cell is zero,** so a sheet that's cut off just after its last comma is entered, with no defects in that cell.

## 2027-01-08, a second look

Read all of the program again, and looked where the review above didn't: uneven output, two rules at once, and two ways into one book. Its four bugs are still open, and those below are new. These showed no fault:
- Books saved by three earlier versions. Each opened with the same tallies, figures and verdicts, and the earlier version refused it once this one had saved it.
- The swing and the least clear fall that `start` prints, worked out separately for about 400 random histories.
- Week 53, the turn of the year, this week and the next, and the ends of the calendar.
- Sheets from a pipe or another folder. Those with bare CRs, Latin-1, an open quote or `1.000` were refused.
- 1,000 measures in place for 19 years, at 30 stations. The agenda took 9 s, and a change 0.3 s.

### Bugs, worst first

Run each in an empty folder. `weeks` is as above, but `U` sets the units:

    weeks() { s=$1; w=$2; shift 2; for n; do fixhold tally 2025-W$w $s ${U:-1000} burr=$n; w=$((w+1)); done; }

**5. A fall of the whole plant is credited to a useless measure if output is uneven.** Press and weld have the very same rate in every week: 40 per 1,000 up to W08, and then 10. Press makes less before that fall, and more after it.

    fixhold init press weld -d burr
    weeks weld 1 40 40 40 40 40 40 40 40 10 10 10
    weeks press 1 40 40 40 40 40
    U=250 weeks press 6 10 10 10
    U=2000 weeks press 9 20 20 20
    fixhold start 2025-W05 press burr poster --units 3000
    fixhold agenda; fixhold adopt poster

- Right: poster can't be told apart from another change, and `adopt` is refused. "If the untouched stations fell too, it has to be a clear fall beyond theirs" (README.md), and press was never below weld. That's the answer when press makes 1,000 every week.
- Seen: poster is ready, "down 67%" against "down 38% at weld", and is adopted. With random counts at those rates, and a milder 500 and then 1,500 units, it was ready in 142 of 200 books. With even output it was ready in 8.

**6. Tallies are lost when one book is changed through a link and directly, at the same time.**

    mkdir 2025; (cd 2025; fixhold init press weld -d burr)
    ln -s 2025/circle.json circle.json
    for w in $(seq 40); do
      (cd 2025; fixhold tally 2025-W$w press 1000 burr=4) &
      fixhold tally 2025-W$w weld 1000 burr=4; wait
    done | grep -c Entered
    fixhold sheet | grep -c 2025-W

- Right: every tally that's said to be entered is in the book, by NOTES.md's rule 6.
- Seen: all 80 print "Entered", and the book has about 40. It takes only two commands at once. A link that leads out of the working folder is refused, and loses nothing.

**7. After a harmful measure, a fix that has lost all of its gain is adopted.** Burrs were at 20 before bad-oil. Jig gets them to 5, and then they're at 25 for a whole trial.

    fixhold init press -d burr
    weeks press 1 20 20 20 20 60 60 60 60 30 5 5 5 5 5 5 5 5 25 25 25
    fixhold start 2025-W05 press burr bad-oil --units 3000
    fixhold stop 2025-W08 bad-oil
    fixhold start 2025-W09 press burr jig --units 3000
    fixhold agenda; fixhold adopt jig

- Right: jig isn't ready, and `adopt` is refused. It's "only ready if the rate is clearly below that measure's own baseline" (README.md), and the rate is now above it. Rule 4 bars a fix whose defects have come back. With no bad-oil, and 20 up to W09, the same results are a relapse.
- Seen: "The defects clearly fell, and have stayed down", with no `Earlier` row, and jig is adopted. After 30 more weeks at 25 it's still under the standards, and isn't listed as a relapse.

**8. A move vanishes if the later station is still a little high, but is listed if it's back to normal.** Press makes 3,000 a week and weld 1,000, so a whole trial is 3 weeks at press and 9 at weld.

    fixhold init press weld -d burr
    U=3000 weeks press 1 120 120 120 120 75 30 30 30 30 30 30 30 30 30
    weeks weld 1 10 10 10 10 35 60 60 60 60 60 60 17 17 17
    fixhold start 2025-W05 press burr jig --units 9000
    fixhold agenda; fixhold adopt jig

- Right: jig is listed as moved downstream, and `adopt` is refused. NOTES.md keeps a move until the later station's latest weeks, "as many as make a whole trial there", show that it's over. In those nine, weld is up by 36 per 1,000, and press fell by 30.
- Seen: jig is ready, with `Untouched  up 357% at weld`, and is adopted. With `10 10 10` for weld's last three weeks, which is fewer burrs, the move is listed and `adopt` is refused.

**9. A useless measure is adopted when a harmful one ends and the whole plant falls.** Both stations go from 20 to 10, and press has four weeks of bad-oil in between.

    fixhold init press weld -d burr
    weeks press 1 20 20 20 20 60 60 60 60 10 10 10 10
    weeks weld 1 20 20 20 20 20 20 20 20 10 10 10 10
    fixhold start 2025-W05 press burr bad-oil --units 3000
    fixhold stop 2025-W08 bad-oil
    fixhold start 2025-W09 press burr poster --units 3000
    fixhold agenda; fixhold adopt poster

- Right: poster can't be told apart from another change, and `adopt` is refused. Bad-oil's end explains the fall to 20, and untouched weld shows the rest. With no bad-oil, and 20 in its weeks, poster is held back.
- Seen: poster is ready, "down 83%" against "down 50% at weld", with no `Earlier` row, and is adopted.

### For the owner to decide

Each of these was tried. They follow the rules as written, and could mislead a meeting. Counts are per 1,000.
- **One bad week just before a measure makes a useless one look good,** and that's when a circle is likeliest to start one. After 25 weeks about 20 and one about 100, a return to 20 was ready in 174 of 200 random books, despite the swing. Without the bad week, none was.
- **A fall that came before a measure began is credited to it.** A regrind in W07, stopped after W08, takes 40 to 25 and then 10 for good. A poster begun in W09 is ready, "down 65%", and its item doesn't mention the regrind.
- **A measure's last week counts as a whole week of it,** though its first doesn't. Bad-oil raises 20 to 60, a poster begins, and bad-oil is stopped on the next Monday. That week's 25 passes for a fall "while it still ran", and the poster is adopted, sharing the credit.
- **The whole trial without a stopped measure isn't compared with untouched stations by itself.** A jig and a poster take 40 to 10, and the jig is stopped as untouched weld falls from 40 to 10 too. The poster is adopted, sharing the credit.
- **Two harmful measures in a row hide each other.** One oil raises 20 to 60, and a second keeps it there for four weeks. A poster begun as that one stops is ready for the return to 20.
- **A standard whose defect is no longer counted still looks fine.** After 42 weeks of sheets with no burr column, the agenda is "up to 2025-W50" and says that burrs "have stayed down". Nothing says that the last count was in W08.
- **A defect that `tally` leaves out is zero.** Forgetting `burr=` for three weeks makes a useless measure ready, "down 100%".
- **A rise of the whole plant is reported as a move.** Press fell from 40 to 10, while the stations before and after it both went from 10 to 20. The fix is listed as moved downstream.
