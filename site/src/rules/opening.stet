// The order book, and the floor as the foreman finds it on the first Monday.
import ./floor { Diameter }
import ./geometry { Spot }
import ./job { Job, Weld }
import ./order { Height, Order }
import ./shop { Shop }

table Entry | customer: Str | product: Str | diameter: Diameter | height: Height | due_day: Int
    | weld: Weld | hours_worked: Size {
  t1  | "Cantina Bellombra"      | "Prosecco autoclave" | 4 | 7 | 1  | :sound       | 81
  t2  | "Frantoio Serralta"      | "Olive oil silo"     | 3 | 6 | 5  | :sound       | 40
  t3  | "Distilleria Zanon"      | "Grappa column"      | 2 | 6 | 6  | :sound       | 26
  t4  | "Latteria Val Fiorita"   | "Milk silo"          | 3 | 5 | 4  | :sound       | 40
  t5  | "Tenuta Roccascura"      | "Barolo fermenter"   | 4 | 8 | 11 | :hidden_flaw | 36
  t6  | "Birrificio Tre Ponti"   | "Lagering tank"      | 3 | 7 | 9  | :sound       | 18
  t7  | "Acetaia Malpiero"       | "Balsamic vat"       | 3 | 3 | 12 | :sound       | 3
  t8  | "Conserve Del Golfo"     | "Passata tank"       | 4 | 6 | 15 | :sound       | 0
  t9  | "Fonti di Selvana"       | "Spring water tank"  | 3 | 8 | 19 | :hidden_flaw | 0
  t10 | "Caseificio Bufalara"    | "Whey tank"          | 4 | 4 | 17 | :sound       | 0
  t11 | "Liquori Costa d'Oro"    | "Limoncello tank"    | 2 | 5 | 13 | :sound       | 0
  t12 | "Vigneti dell'Etna Nera" | "Wine tank"          | 3 | 7 | 21 | :sound       | 0
}

// Where the first jobs stand, in the order that they're carried in. The rest are still in the yard.
const placings: List<(Entry, Spot)> = [
  (:t1, Spot { x: 24, y: 0 }),
  (:t4, Spot { x: 18, y: 1 }),
  (:t5, Spot { x: 0, y: 0 }),
  (:t6, Spot { x: 6, y: 1 }),
  (:t7, Spot { x: 2, y: 12 }),
  (:t3, Spot { x: 25, y: 8 }),
  (:t2, Spot { x: 27, y: 7 }),
]

pub fn shop() -> Shop {
  var opened = Shop(Entry.all.map(job_for))
  for (entry, spot) in placings {
    lift = opened.lift_to(Int(entry), spot) else panic("{entry.name} can't get to its place")
    _ = opened.lift(lift)
  }

  // Friday's shift left these two by the door, in front of a finished order.
  opened.set_parked(Int(Entry.t2), true)
  opened.set_parked(Int(Entry.t3), true)
  opened.free_crane()
  opened
}

fn job_for(entry: Entry) -> Job {
  order = Order {
    customer: entry.customer,
    product: entry.product,
    diameter: entry.diameter,
    height: entry.height,
    due_day: entry.due_day,
  }

  Job(order, entry.weld, entry.hours_worked)
}
