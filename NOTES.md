# Notes

## Open question
- In an order with works, is a replacement lost when it's corrected to another road at the same junction? It's still a replacement there, but it faces other drivers, and another township may be the one to approve it. So it counts as lost, like any correction to another position, and the removal has to be approved again.

## Rules that must always hold
1. If I follow a released sign, and go straight wherever no sign names my town, I get there, and never pass the same junction twice.
2. On that trip, no sign tells me that the town is farther than an earlier one did.
3. No sign is released with the wrong mileage, and no release gives another sign a problem that it didn't have.
4. No sign on my township's roads is made or listed for removal unless my township approved it.
5. If a sign's text, arrow or position changes, our approval is canceled. We never approve a version that we haven't seen.
6. An order is released whole and once, with the old signs to remove, and never changes afterward.
7. If an order loses a sign that was to replace one of ours, the old sign isn't listed for removal until we approve that again.
8. A warning never changes whether an order can be approved or released.
9. A carried sign says the same thing at the same junction, to drivers from the same side.
10. An order's works reach the map only together with its signs, and never undo a change made to the map since they were saved.
11. One call approves all of my township's pending items in the order, or none of them.
12. That call never changes another township's item, or a decision that my township has already made.
13. No new map takes a standing sign off the map.
14. A copy of the map, sent back with its `version`, never undoes a change made since.
15. Once an order's `version` has changed, no earlier one approves anything.

## Other rules
- All roads are two-way. Two can't leave a junction by the same compass point, and none has both ends at one junction. A road has one township, so one that crosses a township line needs a junction there.
- Straight on is the road exactly opposite. Where just two roads meet, it's the other one, however it bends.
- A sign's distance is counted from its junction, along the way that the signs lead, which needn't be the shortest. It has to be within half a mile of that, so the nearest whole mile is always right.
- Places are matched whatever their case. Roads, junctions and townships are matched exactly.
- A name has up to 80 characters. A distance is from 0.01 to 9,999 miles, with up to two decimals.
- Existing signs are recorded even if they're wrong, and drivers obey them like any other. An old sign's problem holds up an order only if the order changes it without curing it. Carrying its `at` to another road's name doesn't change it.
- An existing sign that names a place that the map lacks is listed under /problems, and trips ignore that name. An order whose drivers would pass the sign gets a warning. It has a name for each such line, even if two are the same.
- Related signs are those of one order. An order is checked without any other open order, so signs that need each other can't be released apart.
- A township approves one item, or all of its pending ones, and only while the whole order passes the check. It's checked again at its release. Until then, the signs that are approved so far needn't make a whole trip.
- To keep rule 5, the call that approves all of a township's pending items names the `version` of the order that the official saw. It's refused if any item, even another township's, has since been added, dropped, revised or passed to another township, even if that has been undone. Decisions don't change the version.
- An item that has passed to my township is pending, whatever its last township decided, so that call approves it too.
- Several signs can share a position if they name different places. An order never removes a sign that it doesn't list.
- A released sign counts as standing at once, and a removed one as gone. Installation isn't tracked.
- A map, or a correction to the existing signs, that would make a released sign lead drivers astray is refused. The signs are carried before that's judged. So to close a road, first release an order that signs another way, or close it in that order's works. A place that a released sign names can't be renamed until the sign is removed.
- A new map or a newly recorded sign may make a released sign's mileage wrong. That's accepted, and listed under /problems.
- Saving a sign unchanged keeps its approval, and so does changing another item, unless a removal loses a replacement by that. Changing it back doesn't restore one. A replacement that a new map carries or moves isn't lost.
- A township can change its decision until the release. Nobody else can erase it, even a rejection, except by changing the sign, moving or carrying it with a new map, changing the order's works, dropping the item, or taking away a removal's replacement. The decision stands if its official is dismissed, but counts only while the road is that township's, and the road's new township can replace it.
- A sign that's dropped and added again, or changed and changed back, starts as pending. An earlier rejection and its reason aren't kept.
- A new map moves a sign if its road then reaches its junction from another compass point, even when that only corrects a survey. Unless it's released, the sign loses its decision. A junction that keeps its name is taken to be the same one.
- A sign that's already off the map has no side of its junction, so it's never carried. Only stored data from before rule 13 can have a standing sign there.
- Clerks are trusted with who owns a road, since that's part of the map. They can give a road to another township, by a new map or in an order's works, and delete the record of an existing sign, without anyone's agreement.
- An item is `obsolete` if its position has left the map, which for a new sign is the planned map, or the sign that it removes is gone. It has to be corrected or dropped before the release. If its position comes back to the map, it has to be approved again.
- An order with no items can't be released, even if it has works. Nor can one that would leave more than 2,000 signs standing, and that's only found at its release.
- Works are the same if they give the same roads and places and close the same roads, in any order. Closing a road twice is closing it once. Works whose parts are all empty are no works.
- A road differs if anything in it does, even if it's only written end for end. Outdated works are up to date again if the map changes back.
- A junction is on the map while some road ends there. Works that were stored before the service noted their junctions aren't outdated by those until they're next saved.
- While works are outdated, the order can still be shown, edited and rejected, and its planned map is still the current map with the works done. `works_outdated` comes before any other 409 but `released`.
- The map's `version` is text. It never comes back, even if the map does, and sending the same map again keeps it. A bad map, or a `version` of null, gives 400 before the version is compared.
- A person has one role. The administrator can give themselves one too.
