# Notes

## Rules that must always hold
1. No event is paired twice, and pairs never cross, even at one instant.
2. An event is only paired with one of its own kind. Having no kind counts as one kind.
3. Every pair agrees within the tolerance after conversion, in both directions.
4. No event is lost: each is either paired or listed as unmatched, and never both.
5. Within a segment, converting never reverses two times, and converting there and back returns to within a microsecond.
6. A guess is never passed off as certain: if a rival offset fits nearly as well, and what the caller said doesn't rule it out, the result is marked ambiguous.
7. Unless the result is marked ambiguous, a new segment starts only where one offset and drift evidently stopped fitting. So there's one segment if one offset and an allowed drift fit every true pair within the tolerance. A known pair that doesn't fit is evidence enough.
8. A short bad stretch never costs the rest of the recording.
9. A time that could be on either side of a jump between segments is never converted by guessing the side, unless both answers agree within the tolerance. README.md says which times those are, for the conversions and for the merged list.
10. Leaving out a drift never costs a pair.
11. What the caller says is never overruled: a result has every known pair, and no pair out of range. Known pairs keep rules 1 to 3, and one that can't is refused.
12. What the caller says only removes the doubt that it settles.
    - A known pair settles nothing beyond a jump, and the result is marked if the place of a jump between two known pairs is a guess.
    - Nor does it settle anything beyond a set-back, even one that starts no segment. That's any place where one kind's times go back by more than the tolerance, whatever other kinds come in between.
    - With or without known pairs, a set-back of one clock that starts no segment gets the result marked, if four or more pairs on one side of it have a rival.
13. A slip of the caller's never passes as certain: if a known pair overrules a pair of a result that would be unmarked, by over twice the tolerance, the result is marked.
14. The merged list keeps the order of both recordings, and has each of their events in exactly one entry, with its own kind and recorded time.
15. A jump that the events make evident is never missed without a mark, even if the clock is later put right, or pulses fit the old offset beyond it.

## Other rules

### Matching
- A match on a tiny share of the events stands, so that recordings that barely overlap are lined up.
- Lists that are too short to rule out chance match if one offset pairs half of the shorter one. So do any of up to 100 events each, whatever the drift. If that's the only match, it has one segment and no drift.
- Kinds that only one list has are left unmatched, and don't count as misses against a match.
- Where pairs compete, closer ones are favored: an exact pair counts twice as much as one at the edge of the tolerance.
- Among offsets that nearly tie, the one that pairs the most kinds is chosen, so one marker decides among ticks. The others are its rivals.

### Segments
- Without a known pair beyond it, a jump is evident once the pairs beyond it are unlikely to be chance. With no range that takes at least four, and more if events are crowded or missed. Fewer are left unmatched, and are reported as a rival if they're at least three and half as many as the main segment's, or if they fit nearly as well.
- A range leaves chance fewer tries, so a match or a jump in a narrow one is evident with fewer pairs, and at best with three.
- A drift that wanders by more than the tolerance starts a new segment, as a jump does. A slight jump or change needn't, if one line across it loses only a few pairs.
- A pause in either recorder doesn't start a segment, and nor does a silence in both.
- A kind that's always late by a part of a pulse isn't a jump, and is left unmatched.
- A stretch is only left out for drifting beyond `max_drift` if the limit would break it into segments or cost it many pairs. A neighboring segment may still pair its events as that drift would, but in no way that crosses those pairs.

### Rivals
- The mark of ambiguity is on the whole result, even if the doubt is local.
- A rival fits "nearly as well" if it makes three quarters as many pairs, or one fewer. So two lists of two like events are ambiguous, while a handful of evenly spaced events whose misses happen to line up may not be.
- A rival may compete with all the pairs, or with one segment's among the events between its neighbors. It may even have more pairs than the offset that was chosen.
- Where a drift is left out, a rival counts whether it fits with that drift or without it.
- Only one rival of each stretch is listed, which is the strongest that was found. Known pairs may add one for each segment that they overrule, which counts just the overruled pairs, and one for each other doubt that they leave. So may a set-back, a jump of whole pulses, and a short segment that a beat could explain. The last has the neighbor's offset as its rival, however few pairs that makes.

### Known pairs
- Known pairs change no pair or line of an unmarked result that already has them, if it pairs half of the shorter list.
- A segment's line is moved to fit a known pair that it only just misses, unless that costs over one pair in a hundred.
- A run that makes a jump's place a guess stops short of any known pair, and may be of either list's events. They have to get other partners at the other side's offset, so a slight jump that leaves the pairs as they are isn't marked.
- A rival that fits a known pair by way of another drift competes with just the pairs that it would change.
- The pairs that known ones win back in a stretch of too much drift count as lost to it, so no number of them prevents `NoMatch`.
