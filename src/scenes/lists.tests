// What every list has in common.
import server/scenarios
import ./api { announce, is_bad_field, receipt, record }
import ./bodies { gate }
import ./farm { Farm, one_field, with_farm }

with scenarios

test "a list has 50 items on a page, unless it's asked for 1 to 200" {
  with_farm(one_field, Farm { admin, ann, work, .. } => {
    for _ in 0..50 {
      expect announce(admin, gate.starting("03-31T07:00:00")).status() == 201
    }

    for (client, path, size) in [
      (admin, "/works", 51),
      (ann, "/inbox", 51),
      (admin, "/late-notices", 100),
      (admin, "/unreached", 102),
    ] {
      page = client.get(path)
      expect page.int_at("items.size") == 50 and page.json_at("next") != "null"
      expect client.get("{path}?limit=200").int_at("items.size") == size
      for limit in [0, 201] {
        expect is_bad_field(client.get("{path}?limit={limit}"), "limit")
      }
    }

    paths: List<Text> = ["/people", "/parcels", "/works/{work}/notices"]
    for path in paths {
      for limit in [0, 201] {
        expect is_bad_field(admin.get("{path}?limit={limit}"), "limit")
      }
    }
  })
}

test "unknown work gets 404 and not an empty list, but a bad request for it gets 400 first" {
  with_farm(one_field, Farm { admin, .. } => {
    for reply in [
      admin.get("/works/unknown"),
      admin.get("/works/unknown/notices"),
      admin.get("/late-notices?work=unknown"),
      admin.get("/unreached?work=unknown"),
      record(admin, "unknown", []),
    ] {
      expect reply.status() == 404 and reply.text_at("error") == "not_found"
    }

    stranger = receipt("nobody", 1, "letter", Clock.now())
    expect is_bad_field(record(admin, "unknown", [stranger]), "receipts[0].person")
    expect is_bad_field(admin.get("/unreached?work=unknown&limit=0"), "limit")
  })
}

test "a list that can be narrowed reads its whole query before it names a bad field" {
  path = each("/late-notices", "/unreached")
  with_farm(one_field, Farm { admin, .. } => {
    expect is_bad_field(admin.get("{path}?work=a&work=b&limit=0"), "work")
    expect is_bad_field(admin.get("{path}?work=a&work=b&from=%ff"), "from")
  })
}
