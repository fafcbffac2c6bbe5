// What a household is given to show for a parcel.
import json { Json }
import time
import unicode
import ./entitlement { ShareView }
import ./parcel { Parcel }
import ./state { State }

pub data ReceiptLine is Json {
  food: Text,
  ration_grams: Int,
  due_grams: Int,
  carried_in_grams: Int,
  packages: Int,
  package_grams: Int,
  carried_forward_grams: Int,
  short_grams: Int?,
}

pub data Receipt is Json {
  distribution: Int,
  top_up_of: Int?,
  household: Text,
  handed_over_at: Moment,
  handed_over_by: Text,
  covered: List<ShareView>,
  topped_up: List<ShareView>?,
  foods: List<ReceiptLine>,
}

// There is none until the parcel is handed over.
pub fn of_parcel(state: State, distribution: Int, household: Str, parcel: Parcel) -> Receipt? {
  hand_over = try parcel.hand_over
  top_up_of = state.top_up_of(distribution)
  people = parcel.shares.map(share => share.view())
  Receipt {
    distribution,
    top_up_of,
    household,
    handed_over_at: hand_over.at,
    handed_over_by: hand_over.by,
    covered: if top_up_of is none { people } else { [] },
    topped_up: if top_up_of is none { none } else { people },
    foods: parcel.lines.map(line => ReceiptLine {
      food: line.food,
      ration_grams: line.ration_grams,
      due_grams: line.due_grams,
      carried_in_grams: line.carried_in,
      packages: line.packages,
      package_grams: line.package_grams,
      carried_forward_grams: line.carried_out(),
      short_grams: line.short_grams,
    }),
  }
}

// The receipt as plain text, for the household to keep.
pub fn Receipt.printed(self) -> Text {
  var dates: List<List<Text>> = [["Person", "From", "Through"]]
  for share in (@topped_up else @covered) {
    for period in share.dates {
      dates.push([share.person, "{period.first}", "{period.last}"])
    }
  }

  var foods: List<List<Text>> = [["Food", "Ration", "Due", "Carried in", "Received", "Carried on"]]
  if @foods.any(line => line.short_grams is not none) { foods[0].push("Short") }
  for line in @foods {
    var row: List<Text> = [
      line.food,
      "{line.ration_grams} g",
      "{line.due_grams} g",
      "{line.carried_in_grams} g",
      "{line.packages} x {line.package_grams} g",
      "{line.carried_forward_grams} g",
    ]

    if line.short_grams is some(grams) { row.push("{grams} g") }
    foods.push(row)
  }

  top_up_line = if @top_up_of is some(original) {
    "Top-up of distribution {original}\n"
  } else {
    ""
  }

  dates_table = unicode.format_table(dates, [])
  foods_table = unicode.format_table(foods, [:left, :right, :right, :right, :right, :right, :right])
  """
    Receipt for household {@household}
    Distribution {@distribution}, handed over on {time.date(@handed_over_at)}
    {top_up_line}
    {dates_table}
    {foods_table}
    "Due" is what the stock allowed. Grams that are carried on are added to
    your next parcel, or taken from it if they have a minus sign.

    """
}
