// Uses the library without the command.
import /src/catalog { Catalog }
import /src/goal { Goal }
import /src/machine { Machine }
import /src/planner
import /src/report

const catalog_json: [u8] = embed "catalog.json"

fn main() {
  catalog = Catalog.parse(catalog_json)
  start = Machine.settled(catalog.find_all(["kernel-1", "raid-1"]))
  goal = Goal.exactly(catalog.find_all(["kernel-2", "raid-2"]))
  Console.print(match planner.plan(catalog, start, goal) {
    :planned(steps, _) => report.plan_text(catalog, steps)
    :blocked(why) => report.blockage_text(catalog, why)
    :gave_up(min_reboots) => report.gave_up_text(min_reboots)
  })
}
