// The routes for picking lists, hand-overs and receipts.
import error
import json { Json }
import server/http { Created, Reply, Request, Response, SignedIn }
import server/verbs { Verbs }
import ./access { Distributor, Manager }
import ./days
import ./distribution { Distribution }
import ./ids { HouseholdId }
import ./late_parcel
import ./paging { Paging }
import ./parcel { HandOver, Parcel }
import ./receipt { Receipt }
import ./state { database }

pub fn add_routes(edit router: http.Router<Text>) {
  router.read("GET /distributions/:number/picking-list", picking_list)
  router.read("GET /distributions/:number/receipts/:household", find_receipt)
  router.read("GET /distributions/:number/receipts/:household/print", print_receipt)
  router.read("GET /households/:id/receipts", list_receipts)

  // These can work out a ration or a shortfall of every food for each of 10,000 people.
  router.with(http.Options { cpu: 30s, memory: 2 << 30 }, group => {
    group.write("POST /distributions/:number/parcels", add_parcel)
    group.write("POST /distributions/:number/hand-overs", hand_over)
  })
}

type Status = waiting | handed_over | lapsed
data Item is Json { food: Text, package_grams: Int, packages: Int }
data Pick is Json { household: Text, priority: Int, status: Status, items: List<Item> }

// `total_packages` is for the whole distribution, and not just this page.
data PickingList is Json { total_packages: Map<Text, Int>, parcels: List<Pick>, next: Text? }

fn picking_list(_: SignedIn<Text>, request: Request, number: Int, paging: Paging) -> PickingList {
  database.read(request, state => {
    distribution = error.found(state.distributions.get(number))
    rows = state.parcels.all().under(number)
    page = rows.page(paging.from, paging.limit, ((_, household), parcel) => {
      pick(distribution, household, parcel)
    })

    PickingList {
      total_packages: distribution.summary.packages,
      parcels: page.items,
      next: page.next,
    }
  })
}

fn pick(distribution: Distribution, household: Str, parcel: Parcel) -> Pick {
  items = parcel.lines.filter(line => line.packages > 0).map(line => Item {
    food: line.food,
    package_grams: line.package_grams,
    packages: line.packages,
  })

  status: Status = if parcel.hand_over is not none {
    :handed_over
  } else if distribution.is_open {
    :waiting
  } else {
    :lapsed
  }

  Pick { household, priority: parcel.priority, status, items }
}

data NewParcel is Json { household: HouseholdId }

fn add_parcel(by: Manager, request: Request, number: Int, new: NewParcel) -> Response {
  database.write(request, by.caller, (state, tx) => {
    parcel = late_parcel.add(edit state, number, new.household, days.today(tx.now))
    added_to = state.distributions.get(number) else panic("it just got a parcel")
    Created(pick(added_to, new.household, parcel)).respond()
  })
}

data Collection is Json { household: HouseholdId }

fn hand_over(by: Distributor, request: Request, number: Int, collection: Collection) -> Response {
  database.write(request, by.caller, (state, tx) => {
    record = HandOver { at: tx.now, by: tx.user_id }
    parcel = distribution.hand_over(edit state, number, collection.household, record)
    given = receipt.of_parcel(state, number, collection.household, parcel)
      else panic("it was just handed over")
    Created(given).respond()
  })
}

fn find_receipt(_: SignedIn<Text>, request: Request, number: Int, household: Str) -> Receipt {
  database.read(request, state => {
    parcel = error.found(state.parcels.get((number, household)))
    error.found(receipt.of_parcel(state, number, household, parcel))
  })
}

fn print_receipt(
  caller: SignedIn<Text>,
  request: Request,
  number: Int,
  household: Str,
) -> Response {
  http.text(200, find_receipt(caller, request, number, household).printed())
}

data Receipts is Json { receipts: List<Receipt>, next: Text? }

fn list_receipts(_: SignedIn<Text>, request: Request, id: Str, paging: Paging) -> Receipts {
  database.read(request, state => {
    if not state.households.has(id) { fail error.not_found() }
    latest_first = state.parcels.all_with_key(it => it.household, id).reversed()
    page = latest_first.page(paging.from, paging.limit, ((number, _), parcel) => {
      receipt.of_parcel(state, number, id, parcel)
    })

    Receipts { receipts: page.items, next: page.next }
  })
}
