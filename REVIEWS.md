# Reviews

## 2027-01-08, of commit 29f8740

One bug, which needs an unusual run of changes. All of this was tried on the built server.

### Bug: an old `version` is accepted once the change is undone, and can approve a sign that the township rejected
On README.md's map, with signs A and B as in TICKET.md:

1. An order makes A and B. Elm rejects A, with the reason "Too near the church".
2. Elm gets the order, which has A `rejected` and B `pending`, and keeps its `version`.
3. A new map gives Main 1 to Oak. Oak approves its share, which is A.
4. A new map gives Main 1 back to Elm.
5. Elm sends POST /orders/:id/approval with the version from step 2, meaning to approve B.

**The right answer** is 409 `stale_revision`. NOTES.md says that the call is "refused if any item, even another township's, has since been added, dropped, revised or passed to another township", and A has been passed twice.

**The program** gave 200, and approved both A and B in the name of Elm's official, who had last seen A as rejected. The release then gave 201.

The same rule is broken, harmlessly, if the clerk adds an item and drops it again after the official's look. The old version gave 200.

### For the owner to decide
Each of these is as the documents or an earlier ticket say, but could hurt someone.

- **A removal can lose its new sign and stay approved, if the works realign the road.** B is released. An order's works close Main 2 and add High, which reaches store by sw. It removes B and makes "Millbrook bear_left 2" on High at store, and Elm approves both. The clerk drops the new sign. The removal is still `approved`, and the release gives 201, with one sign to remove and none to make. The new sign wasn't a *replacement*, since B isn't carried to High, but Elm may well expect rule 7 to cover it.
- **"At its position" in README.md's definition of a replacement says more than the program does.** An order removes a sign on Main 2 at store, and makes one there. Its works close Main 2, and are then changed to add High in its place, which leaves the new sign `obsolete`. Dropping it doesn't revise the removal. That agrees with the roadworks ticket, which counts only where the works would leave the old sign.
- **Swapping or renumbering roads moves recorded signs without a word.** Record "Lakeside left 1" on Main 2 at store. "Lakeside ahead 4" on Main 1 at church then fails the check, rightly. After a map that only swaps the names Main 2 and Main 3, it has no problem and no warning, and is released. Real drivers still meet the old sign and turn off to the mill. Renumbering Main 1 to 3 as Main 1 to 4, for a new junction, likewise moved a recorded sign to the other side of church.
- **Works need no approval from the township whose road they change, and can get round its rejection.** Oak rejects a sign on Mill. The clerk saves works that give Mill to Elm, Elm approves, the order is released, and a new map gives Mill back. Oak is never in `awaiting` again, and its rejection is gone.
- **A rejection is easily lost, and a share's approval then takes the sign in with the rest.** After the clerk saves any works and drops them again, a rejected sign is `pending`, with no trace of the reason. The version does change, but among 200 items the official has to remember which one they rejected.
- **Saving outdated works again undoes the newer map, and keeps the approvals.** Approved works make Oak's Mill 2.1 miles long. A new map makes it Ash's, and 2.4 miles. The clerk saves the same works, and the release makes it Oak's and 2.1 miles. `works_outdated` doesn't say what had changed.
- **An approval or a release doesn't show the warnings.** "Lakesid left 1", recorded on the trip after Elm approved, appears only in the order's /problems, and the release gives 201.
- **Open orders have no limit, and renaming roads slows down with them.** README.md says that a change to the map takes about a second, or several. Renaming all of 201 roads took 0.3 s with 20 open orders of 200 items on them, 3 s with 100 and 24 s with 600. With 1,000 it gave 503 after 30 s, as did a release with such works on a larger map with 600. A rural shop is unlikely to get there.

### Tried, with nothing found
- 60,000 random steps against a separate model in Python, on maps of six junctions. They mixed new maps, records, works, items, decisions, shares, releases and `kill -9`. After each one, the map, the signs, the problems, and each item's revision and status were compared.
- Two shares racing a correction and a rejection, 300 times, and two orders that replace one sign, each released twice at once, 100 times.
- A stranger, and an administrator without a role. A share repeated with its Idempotency-Key, after a rejection and a restart.
- Misspelled and repeated JSON fields, odd distances, odd paths and paging, invisible characters in names, and `?awaiting=` behind 12,000 other orders.
- 4,900 roads, 2,000 places and 1,800 released signs of 8 lines, and 50 orders whose works rename every road.
- Data written by the build from before roadworks, then opened, carried and released by this one.
