// The routes for foods and their stock.
import error
import json { Json }
import server/http { Request, Response, SignedIn }
import server/verbs { Verbs }
import ./access { Manager }
import ./food { Food, PackageGrams, Packages, Substitute }
import ./ids { FoodId }
import ./state { database }

pub fn add_routes(edit router: http.Router<Text>) {
  router.read("GET /foods", list)
  router.write("PUT /foods/:id", define)
  router.write("POST /foods/:id/stock", adjust_stock)
}

data FoodView is Json {
  id: Text,
  package_grams: Int,
  in_stock: Int,
  reserved: Int,
  substitutes: List<Substitute>,
}

data FoodsView is Json { foods: List<FoodView> }

fn view(id: Str, food: Food) -> FoodView {
  FoodView {
    id,
    package_grams: food.package_grams,
    in_stock: food.in_stock,
    reserved: food.reserved,
    substitutes: food.substitutes,
  }
}

fn list(_: SignedIn<Text>, request: Request) -> FoodsView {
  database.read(request, state => FoodsView {
    foods: state.foods.all().to_list().map(((id, food)) => view(id, food)),
  })
}

data Definition is Json { package_grams: PackageGrams, substitutes: List<Substitute> = [] }

fn define(by: Manager, request: Request, id: FoodId, new: Definition) -> Response {
  database.write(request, by.caller, (state, _) => {
    var food = state.foods.get(id) else Food { package_grams: new.package_grams }
    if food.package_grams != new.package_grams and food.in_stock > 0 {
      fail error.conflict("packages of the old size are still in stock", code: "still_in_stock")
    }

    for at, substitute in new.substitutes {
      if substitute.food != id and state.foods.has(substitute.food) { continue }
      unknown = error.bad_request("no other food has that id", code: "no_such_food")
      fail error.with_field(unknown, "substitutes[{at}].food")
    }

    food.substitutes = new.substitutes
    food.package_grams = new.package_grams
    state.foods.put(id, food)
    http.json_of(200, view(id, food))
  })
}

// A delivery is positive, and a loss is negative.
type StockChange = Int where -1_000_000_000 <= it <= 1_000_000_000
data Adjustment is Json { packages: StockChange }

fn adjust_stock(by: Manager, request: Request, id: Str, adjustment: Adjustment) -> Response {
  database.write(request, by.caller, (state, _) => {
    var food = error.found(state.foods.get(id))
    total = food.in_stock + adjustment.packages
    if total < 0 {
      fail error.conflict("only {food.in_stock} packages are in stock", code: "not_enough_stock")
    }

    if total < food.reserved {
      fail error.conflict("the open distribution needs those, so close it first", code: "reserved")
    }

    food.in_stock = Packages.of(total)
      else fail error.conflict("stock can't be over a billion packages", code: "too_much_stock")

    state.foods.put(id, food)
    http.json_of(200, view(id, food))
  })
}
