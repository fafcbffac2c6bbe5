// What managers keep: foods, their stock and substitutes, and the daily rations.
import server/scenarios
import ../main { with_server }
import ./camps { set_up_camp }
import ./requests {
  add_food, adjust_stock, band, hire, let_maize_replace_rice, log_in, open_through, put_rations,
  put_substitute,
}

with scenarios

test "stock follows deliveries and losses, and keeps its package size" {
  with_server(() => {
    mo = hire(log_in("admin"), "mo", "manager")
    add_food(mo, "rice", 1000, 5)
    for _ in 0..2 {
      expect adjust_stock(mo.with_header("idempotency-key", "k"), "rice", 3).int_at("in_stock") == 8
    }

    expect adjust_stock(mo, "rice", -9).text_at("error") == "not_enough_stock"
    expect adjust_stock(mo, "rice", 1_000_000_000).text_at("error") == "too_much_stock"
    expect adjust_stock(mo, "oil", 1).status() == 404
    expect mo.put("/foods/rice", `{"package_grams":500}`).text_at("error") == "still_in_stock"
    expect adjust_stock(mo, "rice", -8).int_at("in_stock") == 0
    expect mo.put("/foods/rice", `{"package_grams":500}`).status() == 200
    expect mo.get("/foods").int_at("foods.0.package_grams") == 500
  })
}

test "a manager's substitute goes into the parcels" {
  with_server(() => {
    admin = set_up_camp(0)
    for unknown in ["maize", "rice"] {
      expect put_substitute(admin, "rice", unknown, 1250).text_at("error") == "no_such_food"
    }

    let_maize_replace_rice(admin, 20)

    expect open_through(admin, "2027-03-05").text_at("plan.groups.0.supplies.1.in_place_of")
      == "rice"
    expect admin.get("/distributions/1/picking-list").json_at("parcels.1.items")
      == `[{"food":"maize","package_grams":500,"packages":4}]`
  })
}

test "a manager sets and removes rations, of known foods and for every age" {
  with_server(() => {
    mo = hire(log_in("admin"), "mo", "manager")
    rice = [("rice", 400)]
    expect put_rations(mo, "2027-03-01", [band(0, rice)]).text_at("error") == "no_such_food"
    add_food(mo, "rice", 1000, 0)
    expect put_rations(mo, "2027-03-01", [band(6, rice)]).status() == 400
    for from in ["2027-04-01", "2027-03-01"] {
      expect put_rations(mo, from, [band(0, rice)]).status() == 200
    }

    expect mo.get("/rations").text_at("rations.0.from") == "2027-03-01"
    expect mo.delete("/rations/2027-04-01").status() == 204
    expect mo.delete("/rations/2027-04-01").status() == 404
    expect mo.get("/rations").int_at("rations.size") == 1
  })
}

test "rations can't be backdated once food is being handed out" {
  with_server(() => {
    admin = set_up_camp(20)
    _ = open_through(admin, "2027-03-05")
    expect put_rations(admin, "2027-02-01", [band(0, [])]).status() == 409
    expect admin.delete("/rations/2027-03-01").status() == 409
  })
}
