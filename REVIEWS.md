# Reviews

## 2027-01-08, at ae10ae3

Three bugs were found. All are in which pairs `align` finds, which isn't proved.

Times are in seconds, positions count from 0, and the tolerance is 10 ms unless stated. The inputs are built from one list: t(0) is 0, and t(i) follows the one before by 5 × (100 + (i³ mod 10007) mod 200) ms. "The eight" are 0, 7, 11, 24, 30, 45, 53 and 70.

### Bugs, worst first

**1. If a clock jumps and is later put right, both jumps can be missed, with no mark.**
- Input: left is t(0) to t(199). Right is those plus 100, except that events 60 to 129 are plus 165.
- Right answer: 200 pairs in three segments, at offsets 100, 165 and 100, and left 88.865 converts to 253.865. SPEC.md starts a segment where a clock evidently jumped, and 70 exact pairs in a row are evident. With 164 in place of 165, it finds all three.
- What it did: 131 pairs in one segment, unmarked, of which (125, 62) is false. Left 88.865 converts to 188.865, which is 65 s off. The merged list has 269 entries, and gives that event as both 88.865/[188.865] and [153.865]/253.865. The range 100 to 165 doesn't help.
- It can happen with no false pair in the result. If events 80 to 99 are plus 41 and the rest plus 100, it gives 180 pairs in one segment, unmarked, and left 88.865 is 59 s off.
- A day's log whose clock is an hour ahead for an hour shows it too. Left is 30 × t(i) for 2,880 events, right is those plus 100 but events 500 to 619 plus 3,700, and the tolerance is 1 s. It gives 2,761 pairs in one segment, unmarked, and left 17,080.05 is an hour off.
- How often: with 200 drawn events 0.5 to 1.5 s apart, and a clock a minute out for the middle third, 12 of 200 trials lost pairs with no mark. Under a tolerance of 50 ms, 62 did.

**2. Recordings that share 200 events in a row are refused, if events come as "on" and "off".**
- Input: a lamp has an "on" at each 3 × t(i), and an "off" 0.2 s after each. Left is events 0 to 3,899 of that sequence. Right is events 3,700 to 7,599, plus 100.
- Right answer: 200 pairs at offset 100. They agree exactly, and NOTES.md says that recordings that barely overlap are lined up. Given only the "on" events, it finds their 100 pairs, unmarked.
- What it did: `NoMatch`. With events 0 to 3,999 and 3,800 to 7,799, it gives 50 false pairs at offsets of over 5,500. That result is marked, but its rival is false too.
- How often: with drawn gaps, 5,000 events on each side and 200 shared, 23 of 100 trials were refused, and 6 more were wrong but marked.

**3. A drift that wanders smoothly leaves long runs of events unmatched, with no mark.**
- Input: left is x = 10 × t(i) for 8,640 events, which is about a day. Right is x + 100 + 0.5 × sin(2πx / 86,400), to the microsecond. So the drift stays within 37 parts in a million.
- Right answer: all 8,640 pairs, or nearly. NOTES.md says that a wandering drift starts a new segment, and README.md that a slight change of drift leaves at worst 15 events unmatched.
- What it did: the 63 events from 5,328 to 5,390 are unmatched on both sides, so the merged list has each twice. Lined up alone, all 63 pair in one segment. Their worked-out times are at most 14 ms off.
- How often: with drawn gaps and phases, 53 of 100 trials lost a run of over 15 events, and 11 did with 2 ms of noise. With 0.05 in place of 0.5, 6 did, and the longest run was 223.

### For the owner to decide
README.md or NOTES.md gives each of these as a limit. Each was tried, and could hurt a user. None of these results is marked.

1. **The merged list gives no time for an unmatched event next to a jump,** though the ticket asks for one. This is NOTES.md's open question. Left is the eight, then 80, 89, 92, 106, 111 and 127. Right is the eight plus 100, then 173, then the rest plus 3,700. Right 173 is "73 or -3,527".
2. **Swapped lists of equal length merge into nonsense.** In README.md's example, `found.merged(logger, camera)` has the entries 69/[129] and [-49]/11. Checking the pairs' times would show the slip.
3. **Three events beyond a jump are listed twice, with wrong times.** Left is the eight, then 80, 89 and 92. Right is the eight plus 100, and the rest plus 3,700. The list has 89/[189] and [3,689]/3,789.
4. **If both clocks are set back together, the merged list can misorder events there,** as no segment starts. Left is the eight, then 75, 20, 29, 32 and 46. Right is 100 plus each of the eight, 17, 20, 29, 32 and 46. The event at 17, after the set-back, is listed before the one at 75.
5. **A leap second among pulses isn't noticed.** Left is 0 to 99, and right is those plus 100, but plus 99 from event 50 on. With the known pair (0, 0), left 80 gives 180 and not 179, though the right list has 149 twice.
6. **A range that the drift outgrows pairs pulses wrongly.** Left is each whole i below 20,000, right is 100 + 1.0001 × i, and the range is 99.7 to 100.3. It gives three segments, and left 10,000 is a second off.
7. **Times in a stretch that's left out at an end still convert.** Left is t(0) to t(999), and right is 100 ahead and runs 2% fast from event 700. The last event converts 5.8 s off.
8. **A jump in a long silence passes as drift.** With a jump of 1 s in a silence of 11 hours, a time in the middle converts half a second off.
9. **A short clip hides a drift.** Four claps in 3 s with a drift of 0.4% put a time an hour later 14 s off.
10. **Short unrelated lists can match.** Of 300 drawn pairs of lists with eight events each, 3 did.

### What was tried
A caller that isn't committed ran the built library on about 100,000 inputs.

- **Known answers:** eleven patterns of events, with noise, misses and drift, under jumps, set-backs, resets of one clock or both, stray timestamps, pauses, short clips and slight overlaps. Most were also run with true ranges and known pairs, and with the merged list's times compared with the true ones. Beyond the bugs above, a few slight overlaps were paired wrongly but marked, and three recordings with very uneven gaps lost four to six pairs with no mark.
- **Ties:** pulses with each kind of hint, doubled events, the same content twice, and lists that are all at one instant. The only wrong results with no mark had a jump of whole pulses and a known pair on one side, as README.md warns.
- **Odd input:** 20,000 unsorted, tied or extreme inputs, with tolerances from zero up and arbitrary hints. Nothing panicked.
- **Time:** 28 shapes at 10,000 and 40,000 events, such as wrapping counters and a known pair for every event. None took over 7 s, or grew quadratically. A million events with nine set-backs were all paired in 25 s, where README.md gives 11 s for nine jumps.

## 2027-01-08, again, at 0739a2d

Six more bugs were found, mostly by mixing kinds of events. All are in which pairs are found and whether the result is marked, which isn't proved. The code hasn't changed, so the three above still stand.

Units, t(i) and the eight are as above. Where a list mixes kinds, they're in the order in which they happened.

### Bugs, worst first

**1. A known pair clears the mark beyond a set-back, if the events on either side of it differ in kind.**
- Input: left has an "on" at each whole second from 0 to 99, and an "off" 0.2 s after each. Right is those plus 100, but plus 95 from left time 50 on. The known pair is (0, 0).
- Right answer: a marked result, or else left 80 converts to 175. The right list's "on" times go back from 149 to 145, and NOTES.md says that a known pair settles nothing beyond a place where one kind's times go back. The same times with no kinds are marked.
- What it did: 190 pairs in one segment, unmarked. Left 80 converts to 180, which is 5 s off.
- One stray event does it too. Take only the "on" events, which are marked, and put a "set" at 144.5 between the right list's 149 and 145. The mark goes, though the left list has no such kind.

**2. A jump of one pulse is missed, though hundreds of other events show it.**
- Input: left has a "pulse" at each whole second from 0 to 3,599, and a "clap" at 7 × t(i) + 0.502 for each i below 500. Right is those plus 100, but plus 101 from left time 1,800 on. The known pair is (0, 0).
- Right answer: 4,100 pairs in two segments, with left 3,000 at 3,101, or at least a mark. README.md warns that such a jump "can look just like missed ones", but this one doesn't. All 247 claps after it agree exactly at offset 101, and the claps alone give both segments, unmarked.
- What it did: 3,852 pairs in one segment, unmarked, of which 1,799 are false. Left 3,000 converts to 3,100, and the merged list has each of the 247 claps twice. With no known pair it misses the jump too, but is marked.
- How often: with drawn claps about 3, 7 or 30 s apart, in all 100 trials of each. With claps 2 s apart, in none.

**3. Timing errors within the tolerance are taken for jumps, with no mark.**
- Input: left is t(0) to t(99). Right is those plus 100.009 where i³ mod 10007 is odd, and plus 99.991 elsewhere. That's a recorder that notes claps 18 ms later than flashes, and the result is the same with or without those kinds.
- Right answer: 100 pairs in one segment at offset 100, which fits every pair within the tolerance. NOTES.md's rule 7 forbids a second segment without a mark.
- What it did: 64 pairs in four segments, unmarked. The last has a drift of 0.37%, so left 3,600 converts to 3,713.078. The merged list has 136 entries.
- How often: of 100 trials with 200 drawn events, 61 had extra segments with no mark, and 14 did with 8 ms in place of 9. With 7 ms, and only a fifth of the events late, 19 did.

**4. Recordings whose markers all agree are refused, if each also has its own events of a common kind.**
- Input: left has a "flash" at 10 × t(i) for each i below 100, and right has those plus 100. Left also has a "noise" at t(i) - t(2000) for i from 2,001 to 3,000. Right has one at t(i) - t(6000) + 100 for i from 6,001 to 7,000.
- Right answer: the 100 flashes pair at offset 100. They agree exactly, and NOTES.md says that a match on a tiny share of the events stands. If the right list calls its noise "hum", all 100 are paired, unmarked.
- What it did: `NoMatch`. It does that even with the range 100 to 100, or if each flash has a kind of its own.
- How often: with drawn noise about a second apart, all 100 trials were refused with flashes 2, 3 or 10 s apart, 51 with 1.5 s, and none with 1 s.

**5. A job that runs each minute, a little late by varying amounts, is sometimes refused.**
- Input: for each i below 1,440, let x be 13 × 48271^(i + 1) mod (2³¹ - 1). Event i is at i minutes plus (x mod 100) ms. Left misses it if x's hundreds digit is 0. Right is 100 ahead, and misses it if x's thousands digit is 0.
- Right answer: 1,157 exact pairs in one segment at offset 100. It finds just those, unmarked, if `max_drift` is lowered to 0.0001.
- What it did: `NoMatch`.
- How often: with 1 to 500 in place of 13, 10 were refused, and 3 more lost true pairs but were marked.

**6. A kind that only one list has can turn a short match into `NoMatch`.**
- Input: left is the eight. Right is 100, 103, 111, 118, 130, 139, 153 and 161, with a "frame" at 100.01 + 0.04 × i for each i below 1,243.
- Right answer: four pairs at offset 100, as with no frames or with 1,242. NOTES.md says that such kinds don't count against a match.
- What it did: `NoMatch`.
- How often: of 3,000 drawn pairs of short lists, adding 3,000 such events got 52 refused, and took the mark off 3.

### For the owner to decide
These are beyond the ten above. README.md or NOTES.md gives the first three as limits.

1. **Simultaneous kinds in opposite orders lose the whole match.** Left has "a", "b" and "c" at each of t(0) to t(99), and right has "c", "b" and "a" at each plus 100. That's `NoMatch`. With two kinds, half of the events are unmatched, with no mark.
2. **A time just after a short set-back converts for the wrong side.** Left is the eight, then 68, 75, 84, 87, 101, 106 and 122. Right is the eight plus 100, then 180, 189, 192, 206, 211 and 227. Left 68 gives 168 with no failure, though that event was at 173.
3. **A known pair between unrelated lists passes as certain.** Left is t(0) to t(99), right is t(i) - t(500) + 100 for i from 500 to 599, and the known pair is (50, 50). It gives three pairs, unmarked.
4. **A clock that's often corrected is slow to line up.** With a million events about a second apart, and a right clock that gains 2 ms at each and is put right at every fiftieth, it took 148 s to pair them all. With a steady clock it took 5 s, and the slowest that README.md gives is 45.

### What was tried
A caller that isn't committed ran the built library on over 100,000 inputs with known answers.

- **Kinds:** up to one for each event, counters that wrap, markers among pulses, a kind that only one list has, and a common kind that's unrelated.
- **Recorders:** one that sees as few as 5% of the events, spurious events, times rounded to frames or seconds, times since 1970, and five shapes of timing error.
- **Rhythms:** loops, chirps, heartbeats, nearly regular jobs, and a crowded spell before a sparse one, with jumps from 30 ms to an hour.
- **One argument at a time:** tolerances from 10 µs to 1 s, and drifts up to 50%. Each of 12,000 recordings was also run with a true range, with one, two, many or all true known pairs, and with a `max_drift` of 0.5.
- **Time:** 50 shapes at up to 80,000 events, such as clocks that reboot, flip between two offsets or wander. None grew quadratically, and nothing panicked.

These were seen in drawn trials, and not cut down to an input. Raising `max_drift` to 0.5 got 4 of 1,002 heartbeats refused, and 2 of 1,050 chirps paired wrongly with no mark. Where events were missed, bug 2's jump went unmarked a few times even under a true range, or with a known pair at each end. Lists of 40 events lost up to nine pairs with no mark, nearly always at a jump.
