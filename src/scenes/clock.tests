// What a wrong clock does. The owner has accepted these limits (README.md and NOTES.md).
import server/scenarios { day, move_clock }
import ./api { announce, edit_work, inbox, late, rename, upload }
import ./bodies { Land, lift, square_b, tomorrow }
import ./farm { Farm, squares, with_farm }

with scenarios

test "a warning is dated by the machine's clock, even if that has been set back" {
  with_farm(squares, Farm { admin, ann, .. } => {
    move_clock(day * -10)
    expect announce(admin, lift.at(0, 50).starting(tomorrow)).status() == 201
    move_clock(day * 10)
    expect inbox(ann) == ["affected a"] and late(admin) == []
  })
}

const brief = lift.starting(tomorrow).ending("2027-03-03T17:00:00Z")

test "work that a wrong clock had finished opens again, and its next change mends its notices" {
  with_farm(squares, Farm { admin, bob, cy, .. } => {
    id = announce(admin, brief.at(200, 50)).text_at("id")
    move_clock(day * 5)
    expect upload(admin, [Land { ..square_b, tenants: ["cy"] }]).status() == 200
    move_clock(day * -5)
    expect admin.get("/works/{id}").text_at("status") == "planned"
    expect inbox(bob) == ["affected b"] and inbox(cy) == []

    expect edit_work(admin, id, brief.at(200, 50).ending("2027-03-04T17:00:00Z")).status() == 200
    expect inbox(bob) == ["no_longer_affected"] and inbox(cy) == ["affected b"]
  })
}

test "a rename leaves a notice alone if a wrong clock has left the new id in it" {
  with_farm(squares, Farm { admin, ann, .. } => {
    _ = announce(admin, brief.at(100, 50))
    move_clock(day * 5)
    expect admin.delete("/parcels/b").status() == 204
    move_clock(day * -5)
    expect rename(admin, "a", "b").status() == 200
    expect inbox(ann) == ["affected a b"]
  })
}
