// What a customer has asked for, and the stages that it takes to build.
import json { Json }
import ./floor { Diameter }
import ./hall { Bay }

// The tallest tank still leaves room under the hook for a rolled shell to pass over it.
pub type Height = Int where 3 <= it <= 8

// `due_day` counts working days, as the calendar does.
pub data Order { customer: Text, product: Text, diameter: Diameter, height: Height, due_day: Int }
pub Order is Json

pub table Stage | label: Str    | bay: Bay?   | next: Stage {
  rolling       | "Rolling"     | :rolling    | :welding
  welding       | "Welding"     | :welding    | :inspection
  repair        | "Weld repair" | :welding    | :inspection
  inspection    | "Inspection"  | :inspection | :polishing
  polishing     | "Polishing"   | :polishing  | :water_test
  water_test    | "Water test"  | :water_test | :finished
  finished      | "Finished"    | none        | :finished
}

pub Stage is Json

pub fn Order.hours_for(self, stage: Stage) -> Int {
  match stage {
    :rolling => 2 + 2 * @diameter
    :welding => 8 + @diameter * @height
    :repair => 8
    :inspection => 6
    :polishing => 3 + @diameter * @height / 2
    :water_test => 5 + @height
    :finished => 0
  }
}

pub fn Order.hectoliters(self) -> Int { 7854 * @diameter * @diameter * @height / 1000 }
