# Reviews

## 2027-01-08, of 98c6f1d: no bug found

### What was tried
- 4,000 random days, against a model written for this review. They had gaps, ranges, entries in the
  same minute, shuffled lines, ages at the edge of a ratio, both rules for mixed ages, and both ends
  of the day. The model refused the same 948. On the rest it agreed on the missing records,
  shortfalls, spare carers, moves, room counts, `--at` and exit code. Causes were only read by hand.
- The example's two files cut short at every byte, and 5,000 damaged copies. None gave a panic.
- Tamil and Sinhala names, names that look like keywords, odd times and the largest numbers.
- A log pasted twice, the files swapped, a link, pipes, UTF-16, a full disk, and the report as a log.
- The large days of test/large.sh, which took 3 to 7 seconds each.

### For the owner to decide
Each of these follows README.md or NOTES.md, so none is counted as a bug, but each could mislead.
They were run with the example's register, changed only where that's said.

**A day that was short can pass as clean, with exit code 0.**

1. A `#` in a name starts a comment, which drops everyone after it on the line. Register the twins as
   `Twin #1, Twin #2`, and log `07:00 arrive Babies: Malar, Twin #1, Twin #2, Nila, Amal`,
   `16:00 pickup: Twin #1, Nila, Amal` and `16:00 leave: Malar`. The report has one child, "Twin". It
   misses nine hours with four babies to one carer, and a missing pickup. Should that be refused?
2. A date with its day and month swapped changes the children's ages. Malar alone with Kavin, Kayal,
   Nila and Amal is short on 2027-01-07, and passes if that's typed as `2027-07-01`. Should a date in
   the future be refused?
3. `6.30 arrive Babies: Devi`, typed for 18:30, counts her all day despite `opens: 06:00`. Without
   the register's two optional lines, `1.00` for 13:00 and a feeding visit from 09:00 to 14:20 pass
   too. Should the report say when those two checks are off?
4. A range may be any length, so `07:00-16:00 pickup: Kavin` isn't flagged, though it hardly records
   a pickup. Only README.md says to use `gone`. Should there be a longest range?
5. If a carer's `leave` and her next `arrive` are both left out, or both ends of a break, she counts
   throughout. No program could see that. But a log with nothing after its date is a clean day too.
   Should that one be refused?

**A carer can be called spare, and named in `--moves`, when she may be needed.**

6. Log `09:00 feed: Kavin` from Babies, and `14:20 fed Toddlers: Kavin`. The visit is flagged, but
   he's a "maybe" only in Babies. Devi, alone in Toddlers, covers a shortfall in Babies at 11:00,
   though he may have been with her by then. Should a gap that ends in another room hold that room's
   carers?
7. If a room's only baby is out for a feed from 10:00 to 10:20, its only carer is named for another
   room until 10:20, with no time to walk back. Should there be a margin?

**The last line of `--moves` can point the estate the wrong way.**

8. A missing record reads as a lack of staff. Malar has four babies from 07:00 to 16:00, and Devi
   arrives in an empty Toddlers at 07:00, but her `leave` is left out. The section says "too few spare
   carers" and "1 of 540", and only the report above it shows that a record is the reason. Should the
   section say so too?
9. The open question in NOTES.md can halve the total. Add two rooms, so that Hall has two spare
   carers for an hour in which Babies lacks two, and Toddlers and Preschool one each. It gives
   "60 of 180", where 120 could have been covered.
10. A possible shortfall isn't counted. The total was "60 of 60" while another room had no carer and
    perhaps a child, and the only spare carer had been used. Should the section mention that?

## 2027-01-08, second review, of 60afb1b: no bug found

### What was tried
This looked where the review above didn't.
- Causes and wording: 2,000 random days with gaps, ranges, long visits, entries in the same minute,
  comments and three kinds of line end, against a new model. It agreed on all 41,194 causes and
  140,543 changes in the room tables: who, in which minute, in what words, and the line cited.
- The command line: options that are repeated, misspelt, misplaced or lack a value, odd file names,
  a folder, and an output that's closed or read-only.
- Ten odd dates, a word processor's dashes and spaces, `pm`, seconds, Tamil digits, `24:00`, and
  Tamil and Sinhala vowel signs that are typed in one part in the register and in several in the log.
- Other shapes of large input: a roll call of 120 people every minute, 14,380 shortfalls with
  `--moves`, 2,000 rooms, a register of 100,000, 100,000 bad lines, and 50,000 entries for one child.
  The slowest took 5.4 seconds.

### For the owner to decide
None of these breaks a written rule, so none is counted as a bug. The numbers go on from those above.
They were run with the example's register, changed only where that's said.

**A slip in the register can make short days pass as clean, with exit code 0.** The register is typed
once, so the slip lasts. In 11 and 12, Malar is alone with Kavin, Kayal, Nila and Amal from 07:00 to
16:00, which is a definite shortfall of 540 minutes.

11. Type `ratio under 12 years: 3 per carer` for `12 months`. The babies take the ratio of 5 for those
    under 3 years, and the day passes. Should a ratio that's stricter for older children be refused,
    or the report print the ratios that it used?
12. Write Malar's name as `Perera, M.` in both files. She counts as two carers, and the day passes.
    The table reads "Perera, M. went off duty", just as for one. Likewise, twins written in both as
    `Kavin and Kayal` count as one child, and the day passes. Should a name that's only an initial,
    or has "and" in it, be refused?
13. `carers: Malar, Devi, Rani, mixed ages: strictest` registers a carer called "mixed ages:
    strictest", and the rule is lost. Malar alone with Kavin, Ravi, Sita and Tharushi then passes,
    though she's short with the rule on its own line. Should a colon in a name be refused? A room
    such as `Room 1: Babies` is accepted too, and then the log can't name it.

**A range can be mistaken for how long something lasted.**

14. Malar is alone with Kavin, and is out for half an hour. Typed as `10:00-10:30 break: Malar`, that's
    flagged as having no return. Add `10:30 back: Malar`, and the flag goes. Half an hour with no
    carer is then only a possible shortfall, and `--moves` says "No definite shortfalls." Should the
    flag, or README.md, say that this range is when the break began?

**Some words point the supervisor the wrong way.**

15. Log `16:00 pickup: Kavin` twice, or follow it with `17:00 gone: Kavin`. The refusal asks "is an
    arrival missing, or a time wrong?" and suggests a range for the arrival. The cure is to delete a
    line. Should it cite the pickup that's already there?
16. Malar has three babies. At 12:00 Devi relieves her, and Amal arrives. The shortfall's first cause
    is "Malar went off duty", with nothing there about Devi, though the room has one carer throughout.
    Should a carer who was replaced in the same minute be named as a cause?
17. `--at` lists missing pickups, and no other missing record. With `09:00 feed: Kavin` and no `fed`
    before his pickup, `--at 12:00` shows "Kavin (maybe)" and exits 1, and gives no reason for either.
    Should it list the others too?
