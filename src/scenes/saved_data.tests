// Data that earlier builds saved still opens, and shows the same receipts.
import server/scenarios
import ../main { with_saved_data }
import ./replies { conflict, Line, line_of, shortfalls }
import ./requests {
  add_family, add_parcel, adjust_stock, close, collect, hand_over, log_in, open_through, top_up,
}

with scenarios

// The last build without shortfalls saved this. On 2027-01-08, it opened a distribution of half
// rations for the three people of "a" and the one of "b", and handed over only to "a".
const data_before_shortfalls = embed "../../test/before-shortfalls/"

test "parcels that were picked before shortfalls were kept leave none, and keep their receipts" {
  with_saved_data(data_before_shortfalls, () => {
    admin = log_in("next")
    dates = `"days":30,"dates":[{"first":"2027-01-08","last":"2027-02-06"}]`
    expect admin.get("/distributions/1/receipts/a").body
      == [
        `{"distribution":1,"household":"a","handed_over_at":"2027-01-08T07:18:52.302Z",`,
        `"handed_over_by":"m066489c49e45e030002ac1b2f2fafceb",`,
        `"covered":[{"person":"a-0",DATES},{"person":"a-1",DATES},{"person":"a-2",DATES}],`,
        `"foods":[{"food":"rice","ration_grams":36000,"due_grams":18000,"carried_in_grams":0,`,
        `"packages":18,"package_grams":1000,"carried_forward_grams":0}]}`,
      ].join("").replace("DATES", dates)
    expect admin.get("/distributions/1/receipts/a/print").body == """
      Receipt for household a
      Distribution 1, handed over on 2027-01-08

      Person  From        Through
      a-0     2027-01-08  2027-02-06
      a-1     2027-01-08  2027-02-06
      a-2     2027-01-08  2027-02-06

      Food   Ration      Due  Carried in     Received  Carried on
      rice  36000 g  18000 g         0 g  18 x 1000 g         0 g

      "Due" is what the stock allowed. Grams that are carried on are added to
      your next parcel, or taken from it if they have a minus sign.

      """

    given = hand_over(admin, 1, "b")
    expect given.int_at("foods.0.packages") == 6 and not given.contains("short_grams")
    people = ["a-0", "a-1", "a-2", "b-0"]
    for id in people { expect shortfalls(admin, id) == "[]" }
    close(admin, 1)

    _ = adjust_stock(admin, "rice", 24)
    expect conflict(top_up(admin, 1)) == "nothing_to_distribute"
    _ = collect(admin, open_through(admin, "2027-03-08"), ["a", "b"])
    for id in people {
      expect shortfalls(admin, id) == `[{"distribution":2,"grams":{"rice":6000}}]`
    }
  })
}

test "a distribution from before top-ups takes no late parcel, since its rations weren't kept" {
  with_saved_data(data_before_shortfalls, () => {
    admin = log_in("next")
    add_family(admin, "c", 1, arrived: -52)
    _ = adjust_stock(admin, "rice", 100)
    expect conflict(add_parcel(admin, 1, "b")) == "already_has_parcel"
    expect conflict(add_parcel(admin, 1, "c")) == "rations_not_kept"
  })
}

// The last build without late parcels saved this. It opened the distribution of `set_up_open(100)`
// on 2027-01-08, which is day -52 here, and handed over to "a".
const data_before_late_parcels = embed "../../test/before-late-parcels/"

test "a late parcel can join a distribution that was opened before late parcels existed" {
  with_saved_data(data_before_late_parcels, () => {
    admin = log_in("next")
    add_family(admin, "b", 3, arrived: -52)
    expect add_parcel(admin, 1, "b").status() == 201
    expect line_of(hand_over(admin, 1, "b"), "rice")
      == Line { ration: 36_000, due: 36_000, packages: 36 }

    dates = `"days":30,"dates":[{"first":"2027-01-08","last":"2027-02-06"}]`
    expect admin.get("/distributions/1/receipts/a").body
      == [
        `{"distribution":1,"household":"a","handed_over_at":"2027-01-08T10:03:18.748Z",`,
        `"handed_over_by":"m06648c109485c03fdbb799c984e73529",`,
        `"covered":[{"person":"a-0",DATES},{"person":"a-1",DATES},{"person":"a-2",DATES},`,
        `{"person":"a-3",DATES}],`,
        `"foods":[{"food":"rice","ration_grams":48000,"due_grams":48000,"carried_in_grams":0,`,
        `"packages":48,"package_grams":1000,"carried_forward_grams":0,"short_grams":0}]}`,
      ].join("").replace("DATES", dates)
  })
}
