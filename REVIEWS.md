# Reviews

## 2027-01-08, of commit 29f8740

One bug, which needs an unusual run of changes. All of this was tried on the built server.

### Bug: an old `version` is accepted once the change is undone, and can approve a sign that the township rejected
On README.md's map, with signs A and B as in TICKET.md:

1. An order makes A and B. Elm rejects A, with the reason "Too near the church".
2. Elm gets the order, which has A `rejected` and B `pending`, and keeps its `version`.
3. A new map gives Main 1 to Oak. Oak approves its share, which is A.
4. A new map gives Main 1 back to Elm.
5. Elm sends POST /orders/:id/approval with the version from step 2, meaning to approve B.

**The right answer** is 409 `stale_revision`. NOTES.md says that the call is "refused if any item, even another township's, has since been added, dropped, revised or passed to another township", and A has been passed twice.

**The program** gave 200, and approved both A and B in the name of Elm's official, who had last seen A as rejected. The release then gave 201.

The same rule is broken, harmlessly, if the clerk adds an item and drops it again after the official's look. The old version gave 200.

### For the owner to decide
Each of these is as the documents or an earlier ticket say, but could hurt someone.

- **A removal can lose its new sign and stay approved, if the works realign the road.** B is released. An order's works close Main 2 and add High, which reaches store by sw. It removes B and makes "Millbrook bear_left 2" on High at store, and Elm approves both. The clerk drops the new sign. The removal is still `approved`, and the release gives 201, with one sign to remove and none to make. The new sign wasn't a *replacement*, since B isn't carried to High, but Elm may well expect rule 7 to cover it.
- **"At its position" in README.md's definition of a replacement says more than the program does.** An order removes a sign on Main 2 at store, and makes one there. Its works close Main 2, and are then changed to add High in its place, which leaves the new sign `obsolete`. Dropping it doesn't revise the removal. That agrees with the roadworks ticket, which counts only where the works would leave the old sign.
- **Swapping or renumbering roads moves recorded signs without a word.** Record "Lakeside left 1" on Main 2 at store. "Lakeside ahead 4" on Main 1 at church then fails the check, rightly. After a map that only swaps the names Main 2 and Main 3, it has no problem and no warning, and is released. Real drivers still meet the old sign and turn off to the mill. Renumbering Main 1 to 3 as Main 1 to 4, for a new junction, likewise moved a recorded sign to the other side of church.
- **Works need no approval from the township whose road they change, and can get round its rejection.** Oak rejects a sign on Mill. The clerk saves works that give Mill to Elm, Elm approves, the order is released, and a new map gives Mill back. Oak is never in `awaiting` again, and its rejection is gone.
- **A rejection is easily lost, and a share's approval then takes the sign in with the rest.** After the clerk saves any works and drops them again, a rejected sign is `pending`, with no trace of the reason. The version does change, but among 200 items the official has to remember which one they rejected.
- **Saving outdated works again undoes the newer map, and keeps the approvals.** Approved works make Oak's Mill 2.1 miles long. A new map makes it Ash's, and 2.4 miles. The clerk saves the same works, and the release makes it Oak's and 2.1 miles. `works_outdated` doesn't say what had changed.
- **An approval or a release doesn't show the warnings.** "Lakesid left 1", recorded on the trip after Elm approved, appears only in the order's /problems, and the release gives 201.
- **Open orders have no limit, and renaming roads slows down with them.** README.md says that a change to the map takes about a second, or several. Renaming all of 201 roads took 0.3 s with 20 open orders of 200 items on them, 3 s with 100 and 24 s with 600. With 1,000 it gave 503 after 30 s, as did a release with such works on a larger map with 600. A rural shop is unlikely to get there.

### Tried, with nothing found
- 60,000 random steps against a separate model in Python, on maps of six junctions. They mixed new maps, records, works, items, decisions, shares, releases and `kill -9`. After each one, the map, the signs, the problems, and each item's revision and status were compared.
- Two shares racing a correction and a rejection, 300 times, and two orders that replace one sign, each released twice at once, 100 times.
- A stranger, and an administrator without a role. A share repeated with its Idempotency-Key, after a rejection and a restart.
- Misspelled and repeated JSON fields, odd distances, odd paths and paging, invisible characters in names, and `?awaiting=` behind 12,000 other orders.
- 4,900 roads, 2,000 places and 1,800 released signs of 8 lines, and 50 orders whose works rename every road.
- Data written by the build from before roadworks, then opened, carried and released by this one.

## 2027-01-08, of commit 5ff63aa

No new bug. The code is as the review above found it, so that one's bug is still open. This one looked where it didn't, on the built server.

### For the owner to decide
Each of these is as the documents or a ticket say, but could hurt someone. The worst come first. The map, with Lakeside, and signs A and B are as in TICKET.md.

- **Renaming a junction cuts off the works that join it, and a sign that strands its drivers is then released.** Start without Main 3 and Lakeside, so that store is only a bend. An order's works add Main 3, and it makes A, which rightly fails as `stranded`. A new map only renames store to shop. The order now has no problem and no warning, Elm approves it, and the release gives 201. The map has both shop and store, with Main 3 joined to nothing, and GET /problems is empty. Real drivers go straight on to the lake. The works weren't outdated, since no road or place that they name had changed, but an owner may well expect rule 10 to cover their junctions.
- **Renaming a junction also hides its recorded signs from the check.** Record "Lakeside left 1" on Main 2 at store. "Lakeside ahead 4" on Main 1 at church then fails, rightly. A map that only renames store to shop gives 204, and the order has no problem and no warning, and is released. Real drivers still turn off to the mill. The old sign shows only in GET /problems, as `off_map`, and adding its removal to an order gives 400 `off_map`.
- **A map that's edited from an earlier copy undoes released works without a word.** A clerk gets the map. An order of B is released, with works that make Mill Ash's and 2.4 miles long, and add a lane and a place. The clerk corrects Main 1's length in their copy and sends it, which gives 204. Mill is Oak's and 2 miles again, and the lane and the place are gone. PUT /map has no version, and rule 10 only protects the map from works, and not works from a map.
- **If works give the road to another township, a replacement can be rewritten after its removal is approved.** B is released. An order's works give Main 2 to Ash. It removes B, and makes "Millbrook left 2.25" there. Elm approves the removal. The clerk corrects the new sign to "Lakeside ahead 1", Ash approves it, and the release gives 201. The turn to Millbrook has no sign, and Elm was never asked again. The ticket leaves such a removal approved "since the township has to approve that sign anyway", which isn't so here.
- **A real sign that's found after a release can't be recorded if it misleads.** Release "Lakeside ahead 4" on Main 1 at church. Recording an overlooked "Lakeside left 1" on Main 2 at store gives 409 `breaks_released_signs`. So it's in no list of problems, and no order can remove it. The clerk would first have to release the removal of the good sign.
- **An administrator can't be removed, and nobody can change a password.** Restarting with a new ADMIN_PASSWORD leaves the old one working, and the new one gives 401. Restarting with a new ADMIN_NAME adds a second administrator. Their DELETE /roles/admin gives 204, but the first can still sign in and appoint any township's official. GET /roles lists neither.
- **An old problem can hide a new one further along its trip.** Record A twice, as for signs on both sides of the road, and record B. An order that only removes B has no problem and is released, since both are still `named_twice`. Their drivers now end up at the lake. With A recorded once, the order has a problem.
- **A sign for a town beyond the map can't be remade, and works can leave it pointing at no road.** Record one sign on Main 2 at store, with "Troy ahead 40" and "Millbrook left 3". An order that only corrects the 3 to 2 fails with `unknown_place`, so the clerk has to leave Troy out or put it on the map. Works that have Main 3 leave store by se give that sign no new problem, and no warning unless a new sign's trip passes it.

### Tried, with nothing found
- About 2,500 orders on random maps, with works that rename half of the roads. Adding the `needed_signs` cured each of 826 lost trips, the advice was empty only where no way was left, and the warnings agreed with a separate model in Python.
- A release with works racing a new map, a rejection and a cancellation, 150 times.
- Stored data that's cut short, damaged, missing a file or reached through a link, and a second server on the same folder. The server opened it whole or refused to start, except that a journal which is cut after `kill -9` opens without its last changes, and logs that.
- Bodies that could pass for `{}` and drop the works, bad names as JSON keys, and the same works in another order after a restart.
- An Idempotency-Key on a refused change, on another item, from another caller and after a dismissal. Odd account names and roles, and a token after its logout and a restart.
- A release that would make 2,001 signs, and one that makes 2,000. Paging while rows are added and deleted. Advice over 4,999 roads of 9,999 miles.
- 400 released orders of up to 200 items, then renaming every road and restarting. Each took under a second, and the first order hadn't changed.
- README.md's examples, as they're written.
