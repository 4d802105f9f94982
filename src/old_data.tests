// The folder old_data/ is what the build of commit b5715f3 saved, less its padding. Keep it as
// it is, since no later build writes that layout. It has the village with Lakeside, and two open
// orders:
// - One has works that add the lane. It was given the signs at the church, at the store and to
//   Lakeside, and then the last of those was dropped.
// - The other only makes the sign to Lakeside.
import server/scenarios
import ./main
import ./shop { Placed, approve_version, refusal, version }
import ./village { lakeside_map, lane, works_of }

const saved: [(Str, [u8])] = embed "old_data/"

// These are the ids and the versions that it showed.
const with_lane = Placed { path: "/orders/066494b69ffe601b4f0322512dd5feac", items: [] }
const without_works = Placed { path: "/orders/066494b6a02d401bf7b04ed7c7c82b98", items: [] }
const map_version = "066494b69ff69013b6277cb25bf76461"
const before_the_drop = "6a961a92b90843e821de116ea91b654f613ea27ce4d2f6683dad739ac8322b40"
const after_the_drop = "6c5c1c5f870c99ebd98fdc749dd40d232bb035db658fbd39aca55b4adb51e200"
const never_changed = "b621b66ba20390f8e8afc90324ffda1399fd7841c867b080d6d6bf8b074ef16e"

test "data from an earlier build opens with the same versions, and its works can be outdated"
    with scenarios {
  scenarios.run(main.main, autostart: false, settings: shop.admin_settings, () => {
    for (name, contents) in saved { scenarios.write_file("data/{name}", contents) }
    scenarios.start([])

    // A scene can't check a real password's hash, so these are new accounts.
    people = shop.appoint_people()
    shown = people.clerk.get("/map")
    expect people.current_map() == lakeside_map() and shown.text_at("version") == map_version
    expect people.view(with_lane).works == works_of([], [lane])
    expect people.items(with_lane) == "Main 1>church pending 1, Main 2>store pending 1"
    expect people.items(without_works) == "Mill>store pending 1"
    expect version(people.elm, with_lane) == after_the_drop
    expect version(people.oak, without_works) == never_changed

    expect refusal(approve_version(people.elm, with_lane, before_the_drop)) == "409 stale_revision"
    expect approve_version(people.elm, with_lane, after_the_drop).status() == 200
    expect approve_version(people.oak, without_works, never_changed).status() == 200

    expect people.clerk.put("/map", shown.body.replace("church", "chapel")).status() == 204
    expect refusal(people.clerk.get("{with_lane.path}/problems")) == "409 works_outdated"
  })
}
