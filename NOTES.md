# Notes

## Open questions about the spec
- **When do "approved signs" have to lead somewhere?** Townships approve one at a time, so the signs that are approved so far can't always make a whole trip. Here a sign can be approved only while its whole order passes the check, and the order is checked again at its release. From then on the rule holds at all times.
- **What if the roads change under released signs?** A map, or a correction to the existing signs, that would make a released sign lead drivers astray is refused. So to close a road, first release an order that signs another way. Even renaming a road that has a released sign, or a place that one names, is refused until the sign is removed. If the owner would rather record the change and be warned, rules 1 and 2 would hold only on the day of release.
- **Which signs are "related"?** Here, those of one order. An order is checked without any other open order, so signs that need each other can't be released apart.
- **Should a rejection stick?** Here, a clerk can drop a rejected item and add the same sign again, or change it and change it back. It's then pending, so it still needs the township, but the rejection and its reason are gone. The alternative is to keep each order's past decisions.
- **Is a clerk trusted with who owns a road?** Here, yes, since it's part of the map. A clerk can give Oak's road to Elm, release a sign that Elm approves and Oak had rejected, and give the road back. A clerk can also delete the record of an existing sign without its township. The alternative is that the township, or the administrator, has to agree to those.
- **Has a sign moved if the map changes under it?** Here, yes, if its road now reaches its junction from another compass point, even when that only corrects a survey. The map has no coordinates, so a junction that keeps its name is taken to be the same one.
- **What if an existing sign names a place that the map lacks?** Here, it's listed under /problems, and trips ignore it. If it's really a misspelling, an abbreviation, or a name with an invisible character, drivers would obey it, and a new sign could be released that leads past it. The alternative is that such a sign holds up any order whose trips pass it.
- **How exact is a distance?** Here, within half a mile of the trip, so that the nearest whole mile is always right.

## Rules that must always hold
1. If I follow a released sign, and go straight wherever no sign names my town, I get there, and never pass the same junction twice.
2. On that trip, no sign tells me that the town is farther than an earlier one did.
3. No sign is released with the wrong mileage, and no release gives another sign a problem that it didn't have.
4. No sign on my township's roads is made or listed for removal unless my township approved it.
5. If a sign's text, arrow or position changes, our approval is canceled. We never approve a version that we haven't seen.
6. An order is released whole and once, with the old signs to remove, and never changes afterward.
7. If an order loses a sign that was to replace one of ours, the old sign isn't listed for removal until we approve that again.

## Other rules
- All roads are two-way. Two can't leave a junction by the same compass point, and none has both ends at one junction. A road has one township, so one that crosses a township line needs a junction there.
- Straight on is the road exactly opposite. Where just two roads meet, it's the other one, however it bends.
- A sign's distance is counted from its junction, along the way that the signs lead, which needn't be the shortest.
- Places are matched whatever their case. Roads, junctions and townships are matched exactly.
- A name has up to 80 characters. A distance is from 0.01 to 9,999 miles, with up to two decimals.
- Existing signs are recorded even if they're wrong, and drivers obey them like any other. An old sign's problem holds up an order only if the order changes it without curing it.
- Several signs can share a position if they name different places. An order never removes a sign that it doesn't list.
- A released sign counts as standing at once, and a removed one as gone. Installation isn't tracked.
- A new map or a newly recorded sign may make a released sign's mileage wrong. That's accepted, and listed under /problems.
- Saving a sign unchanged keeps its approval, and so does changing another item, unless a removal loses a replacement by that. Changing it back doesn't restore one.
- A township can change its decision until the release. Nobody else can erase it, even a rejection, except by changing the sign, moving it with a new map, dropping the item, or taking away a removal's replacement. The decision stands if its official is dismissed, but counts only while the road is that township's, and the road's new township can replace it.
- An item is `obsolete` if its position has left the map, or the sign that it removes is gone. It has to be corrected or dropped before the release. If its position comes back to the map, it has to be approved again.
- An empty order can't be released. Nor can one that would leave more than 2,000 signs standing, and that's only found at its release.
- A person has one role. The administrator can give themselves one too.
