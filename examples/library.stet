// Uses the library without the command.
import /src/catalog { Catalog }
import /src/goal { Goal }
import /src/machine { Machine }
import /src/planner
import /src/report

const catalog_json: [u8] = embed "catalog.json"

fn main() {
  catalog = Catalog.parse(catalog_json)
  start = Machine.settled(catalog.find_all(["kernel-1", "raid-1", "old-agent", "tls-1"]))
  (get, drop) = (catalog.find_all(["kernel-3"]), catalog.find_all(["old-agent"]))
  goal = Goal { target: :changes(get, drop), hold: catalog.find_all(["tls-1"]) }
  Console.print(match planner.plan(catalog, start, goal) {
    :planned(steps, end) => report.plan_text(catalog, steps)
      + report.also_added_text(catalog, goal.also_added(start, end))
    :blocked(why) => report.blockage_text(catalog, why)
    :gave_up(min_reboots) => report.gave_up_text(min_reboots)
  })
}
