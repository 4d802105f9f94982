# Notes

## Open questions about the spec
- **When do "approved signs" have to lead somewhere?** Townships approve one at a time, so the signs that are approved so far can't always make a whole trip. Here a sign can be approved only while its whole order passes the check, and the order is checked again at its release. From then on the rule holds at all times.
- **What if the roads change under released signs?** A map, or a correction to the existing signs, that would make a released sign lead drivers astray is refused. So to close a road, first release an order that signs another way. If the owner would rather record the change and be warned, rules 1 and 2 would hold only on the day of release.
- **Which signs are "related"?** Here, those of one order. An order is checked without any other open order, so signs that need each other can't be released apart.
- **How exact is a distance?** Here, within half a mile of the trip, so that the nearest whole mile is always right.

## Rules that must always hold
1. If I follow a released sign, and go straight wherever no sign names my town, I get there, and never pass the same junction twice.
2. On that trip, no sign tells me that the town is farther than an earlier one did.
3. No sign is released with the wrong mileage, and no release gives another sign a problem that it didn't have.
4. No sign on my township's roads is made or listed for removal unless my township approved it.
5. If a sign's text, arrow or position changes, our approval is canceled. We never approve a version that we haven't seen.
6. An order is released whole and once, with the old signs to remove, and never changes afterward.

## Other rules
- All roads are two-way. Two can't leave a junction by the same compass point, and none has both ends at one junction. A road has one township, so one that crosses a township line needs a junction there.
- Straight on is the road exactly opposite. Where just two roads meet, it's the other one, however it bends.
- A sign's distance is counted from its junction, along the way that the signs lead, which needn't be the shortest.
- Places are matched whatever their case. Roads, junctions and townships are matched exactly.
- A name has up to 80 characters. A distance is from 0.01 to 9,999 miles, with up to two decimals.
- Existing signs are recorded even if they're wrong, and drivers obey them like any other. An old sign's problem holds up an order only if the order changes it without curing it.
- Several signs can share a position if they name different places. An order never removes a sign that it doesn't list.
- A released sign counts as standing at once, and a removed one as gone. Installation isn't tracked.
- A new map or a newly recorded sign may make a released sign's mileage wrong. That's accepted, and listed under /problems.
- Saving a sign unchanged keeps its approval, and so does changing another item. Changing it back doesn't restore one.
- A township can change its decision until the release. Nobody else can erase it, even a rejection, except by changing the sign or dropping the item. The decision stands if its official is dismissed, but counts only while the road is that township's.
- An item is `obsolete` if its position has left the map, or the sign that it removes is gone. It has to be corrected or dropped before the release.
- An empty order can't be released.
- A person has one role. The administrator can give themselves one too.
