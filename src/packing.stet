// Rounds what a group's households are owed to whole packages, and packs those into parcels.
import ./entitlement { Entitlement }
import ./food { Food, PackageGrams }
import ./parcel { due_in, Line, packages_in, Parcel, ration_in, total_packages }
import ./recipient { Recipient, to_pack }
import ./rounding
import ./scale

// Rounds what each is owed of each food to whole packages, and gives them a line for it. It takes
// those out of `stock_packages`.
pub fn round_all_foods(
  edit recipients: [Recipient],
  foods: Map<Text, Food>,
  edit stock_packages: Map<Text, Int>,
) {
  proved require recipients.all(each => each.lines.is_empty())
  claim every i in 0..recipients.size {
    identical(recipients[i], Recipient { ..(old recipients)[i], lines: recipients[i].lines })
      and recipients[i].lines.all(
        line => line.packages >= 0 and (old recipients)[i].is_source_of(line)
      )
  }

  claim every i in 0..recipients.size {
    (old recipients)[i].is_shown_by(recipients[i].lines, foods)
  }

  claim every id: Text {
    recipients.sum(each => packages_in(each.lines, id))
      == ((old stock_packages).get(id) else 0) - (stock_packages.get(id) else 0)
  }

  claim every i in 0..recipients.size {
    every line in recipients[i].lines {
      foods.get(line.food)?.package_grams == line.package_grams
        and keeps_whole_packages(
          line,
          old recipients,
          ((old stock_packages).get(line.food) else 0) * line.package_grams,
        )
    }
  }

  claim every id: Text { stock_packages.has(id) == (old stock_packages).has(id) }
  claim every id, _ in foods {
    0 <= (stock_packages.get(id) else 0) <= ((old stock_packages).get(id) else 0)
  }

  for id, food in foods {
    invariant every i in 0..recipients.size {
      identical(recipients[i], Recipient { ..(old recipients)[i], lines: recipients[i].lines })
        and recipients[i].lines.all(
          line => line.packages >= 0 and (old recipients)[i].is_source_of(line)
        )
    }

    invariant every i in 0..recipients.size {
      every done: Text {
        ration_in(recipients[i].lines, done)
            == (if foods.has(done) and not _rest.has(done) {
              scale.grams_of((old recipients)[i].owed.rations, done)
            } else {
              0
            })
          and due_in(recipients[i].lines, done)
            == (if foods.has(done) and not _rest.has(done) {
              scale.grams_of((old recipients)[i].due, done)
            } else {
              0
            })
      }
    }

    invariant every done: Text {
      recipients.sum(each => packages_in(each.lines, done))
        == ((old stock_packages).get(done) else 0) - (stock_packages.get(done) else 0)
    }

    invariant every each: Text {
      if _rest.has(each) { stock_packages.get(each) == (old stock_packages).get(each) }
    }

    invariant every i in 0..recipients.size {
      every line in recipients[i].lines {
        foods.get(line.food)?.package_grams == line.package_grams
          and keeps_whole_packages(
            line,
            old recipients,
            ((old stock_packages).get(line.food) else 0) * line.package_grams,
          )
      }
    }

    prove to_pack(recipients, id, food.package_grams)
      == to_pack(old recipients, id, food.package_grams)
    packages = round_food(edit recipients, id, food.package_grams, stock_packages[id])
    stock_packages[id] -= packages
  }
}

// Rounds one food for one group, and adds it to their lines. Returns the number of packages.
fn round_food(
  edit recipients: [Recipient],
  id: Str,
  package_grams: PackageGrams,
  stock_packages: Size,
) -> Int {
  claim 0 <= result <= stock_packages
  claim every i in 0..recipients.size { has_line_added((old recipients)[i], recipients[i], id) }
  claim recipients.sum(each => packages_in(each.lines, id))
    == (old recipients).sum(each => packages_in(each.lines, id)) + result

  claim every i in 0..recipients.size {
    every line in recipients[i].lines {
      (old recipients)[i].lines.has(line)
        or (line.food == id
          and line.package_grams == package_grams
          and keeps_whole_packages(line, old recipients, stock_packages * package_grams))
    }
  }

  owed = recipients.map(each => scale.grams_of(each.due, id) + scale.grams_of(each.owed.carry, id))
  packages = rounding.to_packages(owed, package_grams, stock_packages)
  prove rounding.packed_in(owed, package_grams) == to_pack(recipients, id, package_grams)
  for at, edit recipient in recipients {
    invariant every i in 0..at {
      every line in recipients[i].lines {
        (old recipients)[i].lines.has(line)
          or (line.food == id
            and line.package_grams == package_grams
            and keeps_whole_packages(line, old recipients, stock_packages * package_grams))
      }
    }

    invariant every i in 0..at { has_line_added((old recipients)[i], recipients[i], id) }
    invariant every i in at..recipients.size { identical((old recipients)[i], recipients[i]) }
    invariant every i in 0..at {
      packages_in(recipients[i].lines, id)
        == packages_in((old recipients)[i].lines, id) + packages[i]
    }

    line = Line {
      food: id,
      ration_grams: scale.grams_of(recipient.owed.rations, id),
      due_grams: scale.grams_of(recipient.due, id),
      carried_in: scale.grams_of(recipient.owed.carry, id),
      package_grams,
      packages: packages[at],
      short_grams: scale.grams_of(recipient.short, id),
    }

    if line.ration_grams != 0 or line.due_grams != 0 or line.carried_in != 0 {
      recipient.lines.push(line)
    }
  }

  packages.sum()
}

// The line is less than a whole package short, unless the group is owed more than these `grams`.
pub spec fn keeps_whole_packages(line: Line, group: [Recipient], grams: Int) -> Bool {
  line.carried_in + line.due_grams < (line.packages + 1) * line.package_grams
    or to_pack(group, line.food, line.package_grams) > grams
}

spec fn has_line_added(was: Recipient, now: Recipient, id: Str) -> Bool {
  identical(now, Recipient { ..was, lines: now.lines })
    and ration_in(now.lines, id) == ration_in(was.lines, id) + scale.grams_of(was.owed.rations, id)
    and due_in(now.lines, id) == due_in(was.lines, id) + scale.grams_of(was.due, id)
    and now.lines.all(line => was.lines.has(line) or was.is_source_of(line))
    and (was.lines.any(line => line.packages < 0) or now.lines.all(line => line.packages >= 0))
    and every other: Text {
      if other != id {
        ration_in(now.lines, other) == ration_in(was.lines, other)
          and due_in(now.lines, other) == due_in(was.lines, other)
          and packages_in(now.lines, other) == packages_in(was.lines, other)
      }
    }
}

// Makes a parcel for each household of a group that gets a package. If any does, the others that
// are due something get an empty one, so that their days take the same cut.
pub fn pack(take group: List<Recipient>) -> List<(Text, Parcel)> {
  proved require group.all(each => each.lines.all(line => line.packages >= 0))
  claim every id: Text {
    total_packages(result, id) == (old group).sum(each => packages_in(each.lines, id))
  }

  claim every (_, parcel) in result { parcel.hand_over is none }
  claim every (id, parcel) in result {
    any each in old group {
      each.household == id
        and each.priority == parcel.priority
        and each.lines == parcel.lines
        and each.owed.shares == parcel.shares
        and each.owed.leavers == parcel.leavers
    }
  }

  // The group doesn't use up its days without getting any food.
  claim result.is_empty()
    or any (_, parcel) in result { parcel.lines.any(line => line.packages > 0) }

  // No household that is due something escapes the cut that its group's parcels take.
  claim every each in old group {
    if each.lines.any(line => line.due_grams > 0) and not result.is_empty() {
      any (id, parcel) in result { id == each.household and parcel.lines == each.lines }
    }
  }

  if not group.any(each => each.lines.any(line => line.packages > 0)) { return [] }

  var parcels = List<(Text, Parcel)>()
  for at, recipient in take group {
    invariant every i in 0..at {
      each = (old group)[i]
      if each.lines.any(line => line.packages > 0 or line.due_grams > 0) {
        any (id, parcel) in parcels { id == each.household and parcel.lines == each.lines }
      }
    }

    Recipient { household, priority, owed, lines, .. } = take recipient
    if lines.any(line => line.packages > 0 or line.due_grams > 0) {
      Entitlement { shares, leavers, .. } = take owed
      parcels.push((household, Parcel { priority, shares, leavers, lines }))
    }
  }

  parcels
}
