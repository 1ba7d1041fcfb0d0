# Reviews

## 2027-01-08, at ae10ae3

Three bugs were found. All are in which pairs `align` finds, which isn't proved.

Times are in seconds, positions count from 0, and the tolerance is 10 ms unless stated. The inputs are built from one list: t(0) is 0, and t(i) follows the one before by 5 × (100 + (i³ mod 10007) mod 200) ms. "The eight" are 0, 7, 11, 24, 30, 45, 53 and 70.

### Bugs, worst first

**1. If a clock jumps and is later put right, both jumps can be missed, with no mark.**
- Input: left is t(0) to t(199). Right is those plus 100, except that events 60 to 129 are plus 165.
- Right answer: 200 pairs in three segments, at offsets 100, 165 and 100, and left 88.865 converts to 253.865. SPEC.md starts a segment where a clock evidently jumped, and 70 exact pairs in a row are evident. With 164 in place of 165, it finds all three.
- What it did: 131 pairs in one segment, unmarked, of which (125, 62) is false. Left 88.865 converts to 188.865, which is 65 s off. The merged list has 269 entries, and gives that event as both 88.865/[188.865] and [153.865]/253.865. The range 100 to 165 doesn't help.
- It can happen with no false pair in the result. If events 80 to 99 are plus 41 and the rest plus 100, it gives 180 pairs in one segment, unmarked, and left 88.865 is 59 s off.
- A day's log whose clock is an hour ahead for an hour shows it too. Left is 30 × t(i) for 2,880 events, right is those plus 100 but events 500 to 619 plus 3,700, and the tolerance is 1 s. It gives 2,761 pairs in one segment, unmarked, and left 17,080.05 is an hour off.
- How often: with 200 drawn events 0.5 to 1.5 s apart, and a clock a minute out for the middle third, 12 of 200 trials lost pairs with no mark. Under a tolerance of 50 ms, 62 did.

**2. Recordings that share 200 events in a row are refused, if events come as "on" and "off".**
- Input: a lamp has an "on" at each 3 × t(i), and an "off" 0.2 s after each. Left is events 0 to 3,899 of that sequence. Right is events 3,700 to 7,599, plus 100.
- Right answer: 200 pairs at offset 100. They agree exactly, and NOTES.md says that recordings that barely overlap are lined up. Given only the "on" events, it finds their 100 pairs, unmarked.
- What it did: `NoMatch`. With events 0 to 3,999 and 3,800 to 7,799, it gives 50 false pairs at offsets of over 5,500. That result is marked, but its rival is false too.
- How often: with drawn gaps, 5,000 events on each side and 200 shared, 23 of 100 trials were refused, and 6 more were wrong but marked.

**3. A drift that wanders smoothly leaves long runs of events unmatched, with no mark.**
- Input: left is x = 10 × t(i) for 8,640 events, which is about a day. Right is x + 100 + 0.5 × sin(2πx / 86,400), to the microsecond. So the drift stays within 37 parts in a million.
- Right answer: all 8,640 pairs, or nearly. NOTES.md says that a wandering drift starts a new segment, and README.md that a slight change of drift leaves at worst 15 events unmatched.
- What it did: the 63 events from 5,328 to 5,390 are unmatched on both sides, so the merged list has each twice. Lined up alone, all 63 pair in one segment. Their worked-out times are at most 14 ms off.
- How often: with drawn gaps and phases, 53 of 100 trials lost a run of over 15 events, and 11 did with 2 ms of noise. With 0.05 in place of 0.5, 6 did, and the longest run was 223.

### For the owner to decide
README.md or NOTES.md gives each of these as a limit. Each was tried, and could hurt a user. None of these results is marked.

1. **The merged list gives no time for an unmatched event next to a jump,** though the ticket asks for one. This is NOTES.md's open question. Left is the eight, then 80, 89, 92, 106, 111 and 127. Right is the eight plus 100, then 173, then the rest plus 3,700. Right 173 is "73 or -3,527".
2. **Swapped lists of equal length merge into nonsense.** In README.md's example, `found.merged(logger, camera)` has the entries 69/[129] and [-49]/11. Checking the pairs' times would show the slip.
3. **Three events beyond a jump are listed twice, with wrong times.** Left is the eight, then 80, 89 and 92. Right is the eight plus 100, and the rest plus 3,700. The list has 89/[189] and [3,689]/3,789.
4. **If both clocks are set back together, the merged list can misorder events there,** as no segment starts. Left is the eight, then 75, 20, 29, 32 and 46. Right is 100 plus each of the eight, 17, 20, 29, 32 and 46. The event at 17, after the set-back, is listed before the one at 75.
5. **A leap second among pulses isn't noticed.** Left is 0 to 99, and right is those plus 100, but plus 99 from event 50 on. With the known pair (0, 0), left 80 gives 180 and not 179, though the right list has 149 twice.
6. **A range that the drift outgrows pairs pulses wrongly.** Left is each whole i below 20,000, right is 100 + 1.0001 × i, and the range is 99.7 to 100.3. It gives three segments, and left 10,000 is a second off.
7. **Times in a stretch that's left out at an end still convert.** Left is t(0) to t(999), and right is 100 ahead and runs 2% fast from event 700. The last event converts 5.8 s off.
8. **A jump in a long silence passes as drift.** With a jump of 1 s in a silence of 11 hours, a time in the middle converts half a second off.
9. **A short clip hides a drift.** Four claps in 3 s with a drift of 0.4% put a time an hour later 14 s off.
10. **Short unrelated lists can match.** Of 300 drawn pairs of lists with eight events each, 3 did.

### What was tried
A caller that isn't committed ran the built library on about 100,000 inputs.

- **Known answers:** eleven patterns of events, with noise, misses and drift, under jumps, set-backs, resets of one clock or both, stray timestamps, pauses, short clips and slight overlaps. Most were also run with true ranges and known pairs, and with the merged list's times compared with the true ones. Beyond the bugs above, a few slight overlaps were paired wrongly but marked, and three recordings with very uneven gaps lost four to six pairs with no mark.
- **Ties:** pulses with each kind of hint, doubled events, the same content twice, and lists that are all at one instant. The only wrong results with no mark had a jump of whole pulses and a known pair on one side, as README.md warns.
- **Odd input:** 20,000 unsorted, tied or extreme inputs, with tolerances from zero up and arbitrary hints. Nothing panicked.
- **Time:** 28 shapes at 10,000 and 40,000 events, such as wrapping counters and a known pair for every event. None took over 7 s, or grew quadratically. A million events with nine set-backs were all paired in 25 s, where README.md gives 11 s for nine jumps.
