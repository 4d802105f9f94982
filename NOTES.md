# Notes

## Open questions about the spec
- **When do "approved signs" have to lead somewhere?** Townships approve one at a time, so the signs that are approved so far can't always make a whole trip. Here a sign can be approved only while its whole order passes the check, and the order is checked again at its release. From then on the rule holds at all times.
- **What if the roads change under released signs?** A map, or a correction to the existing signs, that would make a released sign lead drivers astray is refused. So to close a road, first release an order that signs another way. If the owner would rather record the change and be warned, rules 1 and 2 would hold only on the day of release.
- **Which signs are "related"?** Here, those of one order. An order is checked without any other open order, so signs that need each other can't be released apart.
- **How exact is a distance?** Here, within half a mile of the trip, so that the nearest whole mile is always right.

## Rules that must always hold
1. If I follow a released sign, and go straight wherever no sign names my town, I get there, and never pass the same junction twice.
2. On that trip, no sign tells me that the town is farther than an earlier one did.
3. No sign is released with the wrong mileage, and no release gives another sign a problem that it didn't have.
4. No sign on my township's roads is made or listed for removal unless my township approved it.
5. If a sign's text, arrow or position changes, our approval is canceled. We never approve a version that we haven't seen.
6. An order is released whole and once, with the old signs to remove, and never changes afterward.
