// What every command reads first: the plan, and the names in the assets folder.
import io
import ./listing { Listing }
import ./plan { Plan }
import ./scanner

pub data Inputs { top: io.Folder, plan: Plan, listing: Listing }

pub fn read(plan_file: Path, folder: Path) -> Inputs {
  top = io.Folder.open_to_read(folder)
  parsed = plan.parse(scanner.decode(io.read(plan_file)))
  found = listing.list(folder, top)
  Inputs { top, plan: parsed, listing: found }
}
