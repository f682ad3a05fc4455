# Reviews

## 2027-01-08, after `exclude` and `include`

Read all of the program, and ran the built one on README.md's demo and on each of its limits. Also tried:
- 600 random books, with idle, missing and uncounted weeks, and units from 1 to a trillion. None panicked. Leaving stations out never changed another measure's rows, and putting them back always restored the agenda.
- Odd names, and sheets with a byte-order mark, other separators, repeated rows or bad cells. `sheet` piped into `enter` changed nothing.
- A book that was cut short, one behind a link, and 51 commands at once. Nothing was lost.
- A book of 200 MB, with 20 years, 30 stations and 103 measures. A change took 1.4 s, and the agenda 0.8 s.

### Bugs, worst first

Run each in an empty folder. `weeks STATION FIRST N...` enters successive weeks of 1,000 units:

    weeks() { s=$1; w=$2; shift 2; for n; do fixhold tally 2025-W$w $s 1000 burr=$n; w=$((w+1)); done; }

**1. A move isn't seen in weeks when the fix's own station is idle or has no tally.** Press runs a batch, and weld works through it afterwards.

    fixhold init press weld -d burr
    weeks press 1 40 40 40 40 25 10 10 10
    weeks weld 1 10 10 10 10 10 10 10 10 60 60 60
    for w in 09 10 11; do fixhold tally 2025-W$w press 0; done
    fixhold start 2025-W05 press burr jig --units 3000
    fixhold agenda; fixhold adopt jig

- Right: jig is listed as moved downstream, and `adopt` is refused. Press fell by 30 per 1,000, and weld has been up by 50 for a whole trial. NOTES.md has a move go by "the later station's own latest weeks", and its rules 4 and 8 forbid the adoption.
- Seen: jig is ready, with `Untouched  unchanged at weld` and no warning, and is adopted. It's also ready if press has no tallies for W09 to W11, though the heading then says that the last is missing. With 10 burrs at press in those weeks, the move is listed.

**2. A useless measure gets credit for the end of a harmful one upstream.** The circle stops a fix that the agenda says moved its burrs to weld, and they go back to press.

    fixhold init press weld pack -d burr
    weeks press 1 40 40 40 40 25 10 10 10 10
    weeks weld 1 10 10 10 10 25 40 40 40 40
    weeks pack 1 20 20 20 20 20 20 20 20 20 20 20 20 20
    fixhold start 2025-W05 press burr jig --units 3000
    fixhold agenda
    fixhold stop 2025-W09 jig
    fixhold start 2025-W10 weld burr poster --units 3000
    weeks press 10 40 40 40 40
    weeks weld 10 10 10 10 10
    fixhold agenda; fixhold adopt poster

- Right: poster can't be told apart from jig's end, and `adopt` is refused. Weld's rate "had clearly risen under a measure that ran in the baseline and has since stopped" (README.md, "After a harmful measure"), as the first agenda says. It's only back to the 10 that it had before jig.
- Seen: poster is ready, "down 75%", with no mention of jig in its item, and is adopted.

**3. A useless measure gets credit for the end of a short harmful one at its own station.**

    fixhold init press -d burr
    weeks press 1 20 20 20 20 20 20 20 50
    fixhold start 2025-W07 press burr bad-oil --units 1000 --weeks 1
    fixhold agenda
    fixhold stop 2025-W08 bad-oil
    fixhold start 2025-W09 press burr poster --units 10000
    weeks press 9 20 20 20 20 20 20 20 20 20 20 20
    fixhold agenda; fixhold adopt poster

- Right: poster can't be told apart from bad-oil's end, and `adopt` is refused, by the same rule. The first agenda says of bad-oil, "The defects have clearly risen." Every other week is 20, so poster isn't below bad-oil's baseline.
- Seen: poster is ready, "down 27%", with no `Earlier` row, and is adopted.

**4. A good fix is held back by a stopped measure that did no harm.**

    fixhold init press -d burr
    weeks press 1 40 40 40 40 40 40 40 40 80 80 80
    fixhold start 2025-W05 press burr old --units 3000
    fixhold stop 2025-W08 old
    fixhold start 2025-W12 press burr jig --units 3000
    weeks press 12 38 38 38 38
    fixhold agenda; fixhold adopt jig

- Right: jig is ready. The rate never rose under old. It doubled after old had stopped, and fell only when jig began, so old's end can't explain the fall.
- Seen: "The defects fell, but perhaps only because another measure stopped", and `adopt` is refused. More weeks at 38 don't change that. If old stops after W07, jig is ready.

### For the owner to decide

Each of these was tried, and could mislead a meeting. All but the first two are named in README.md or NOTES.md. Counts are per 1,000.
- **A measure at an echo station gets the credit for a fix upstream.** A jig cuts press from 40 to 10, so inspect falls from 20 to 5, while weld stays level. A poster begun at inspect in the same week is ready, and its item doesn't mention the jig.
- **A fix that's slow to work can come and go without a relapse.** After a baseline of 40, ten weeks at 40, four at 10 and three at 40 are "no clear, lasting fall". It can't be adopted.
- **Leaving out every other station lets a fall of the whole plant be adopted.** After `include`, the fix stays under the standards, with the verdict "not clearly more than at untouched stations".
- **An outbreak at one untouched station hides a fall at another.** With one going from 40 to 70 and one from 40 to 10, the agenda says "unchanged" at both, and a fix that also went from 40 to 10 is ready.
- **A later station whose baseline weeks are entered after `start` is never checked for a move.** Weld went from 10 to 40, and the fix was ready. `start` warns of it, and the agenda says "no counts to check at weld".
- **A defect that changes type as it moves isn't seen.** Burrs at press went from 40 to 10 and dents at weld from 10 to 40, and the fix was ready.
- **`stop --correct` can leave one of two measures that were adopted together as the only standard,** with no mention of the other in its item.
- **With under 6 earlier weeks, batches pass for changes.** After 20, 140, 30 and 130, the weeks 20, 120 and 20 are a sure relapse.
- **A blank cell is zero,** so a sheet that's cut off just after its last comma is entered, with no defects in that cell.
