# Notes

## Rules that must always hold
Comments in src/ cite these by number.

1. If I follow a released sign, and go straight wherever no sign names my town, I get there, and never pass the same junction twice.
2. On that trip, no sign tells me that the town is farther than an earlier one did.
3. No sign is released with the wrong mileage, and no release gives another sign a problem that it didn't have.
4. No sign on my township's roads is made or listed for removal unless my township approved it.
5. We never approve what we haven't seen. If a sign's text, arrow or position changes, our approval is canceled. Once any item of an order, even another township's, is added, dropped, revised or passed to another township, no earlier `version` of the order approves anything, even if that change is undone.
6. An order is released whole and once, with the old signs to remove, and never changes afterward.
7. If an order loses a sign that was to replace one of ours, the old sign isn't listed for removal until we approve that again.
8. A warning never changes whether an order can be approved or released.
9. A carried sign says the same thing at the same junction, to drivers from the same side.
10. An order's works reach the map only together with its signs, and never undo a change made to the map since they were saved.
11. One call approves all of my township's pending items in the order, or none of them. It never changes another township's item, or a decision that my township has already made.
12. No new map takes a standing sign off the map.
13. A copy of the map, sent back with its `version`, never undoes a change made since.

## Other rules
These are the ones that neither SPEC.md nor README.md gives.

### The map
- All roads are two-way. Two can't leave a junction by the same compass point, and none has both ends at one junction. A road has one township, so one that crosses a township line needs a junction there.
- A junction is on the map while some road ends there, and one that keeps its name is taken to be the same one.
- Places are matched whatever their case. Roads, junctions and townships are matched exactly.
- A name has up to 80 characters. A distance is from 0.01 to 9,999 miles, with up to two decimals.
- The map's `version` is text. It never comes back, even if the map does, and sending the same map again keeps it. A bad map, or a `version` of null, gives 400 before the version is compared.

### Signs and trips
- Straight on is the road exactly opposite. Where just two roads meet, it's the other one, however it bends.
- A sign's distance is counted from its junction, along the way that the signs lead, which needn't be the shortest.
- Existing signs are recorded even if they're wrong, and drivers obey them like any other. One that names a place that the map lacks is listed under /problems. A clerk needs nobody's agreement to delete a record.
- Several signs can share a position if they name different places.
- A warning has a name for each line whose place the map lacks, even if two are the same.
- A released sign counts as standing at once, and a removed one as gone. Installation isn't tracked.
- A sign that's already off the map has no side of its junction, so it's never carried. Only stored data from before rule 12 can have a standing sign there.

### Orders
- Related signs are those of one order. An order is checked without any other open order, so signs that need each other can't be released apart. Until its release, the signs that are approved so far needn't make a whole trip.
- An item is `obsolete` if its position has left the map, which for a new sign is the planned map, or the sign that it removes is gone. It has to be corrected or dropped before the release. If its position comes back to the map, it has to be approved again.
- An order with no items can't be released, even if it has works. Nor can one that would leave more than 2,000 signs standing, and that's only found at its release.

### Decisions
- A person has one role. The administrator can give themselves one too.
- A township can change its decision until the release. The decision stands if its official is dismissed, but counts only while the road is that township's. An item that has passed to another township is pending, whatever the last one decided, so it's part of the new one's share.
- Saving a sign unchanged keeps its decision. A sign that's dropped and added again, or changed and changed back, starts as pending, and an earlier rejection and its reason aren't kept.
- A new map moves a sign if its road then reaches its junction from another compass point, even when that only corrects a survey. A replacement that a new map moves or carries isn't lost.

### Works
- Works are the same if they give the same roads and places and close the same roads, in any order. Closing a road twice is closing it once. Works whose parts are all empty are no works.
- A road differs if anything in it does, even if it's only written end for end. Outdated works are up to date again if the map changes back.
- Works that were stored before the service noted their junctions aren't outdated by those until they're next saved.
- While works are outdated, the order can still be shown, edited and rejected, and its planned map is still the current map with the works done. `works_outdated` comes before any other 409 but `released`.
