// What the person has chosen, and the figures that follow from it.
import extra/data_table { Query }
import ./address { Choices }
import ./made_up/mine { Day, Mine, last_day, page_seed }
import ./rules/block { Place, parcels_of }
import ./rules/cutoff { Cutoff }
import ./rules/filter { Filter }
import ./rules/prices { Prices }
import ./rules/stakes { Stakes }

pub table Colouring | label: Str {
  fate              | "Where it went"
  grade             | "How rich it is"
}

pub var mine = Mine(page_seed)
var choices = address.read_choices()
pub var is_replaying = false
pub var colouring = Colouring.fate

// The table's order and page.
pub var table_query = Query { page_size: 10 }
pub var inspected: Place? = none

// Each is read by itself, so a change of one doesn't work out again what follows from the others.
pub live filter = @choices.filter
pub live cutoff = @choices.cutoff
pub live day = @choices.day
pub live prices = @choices.prices

pub live blocks = @mine.blocks()
pub live parcels = parcels_of(@blocks, @day)
pub live chosen_parcels = @filter.apply(@parcels)
pub live accounts = @filter.accounts(@parcels, @cutoff)
pub live stakes = Stakes(@chosen_parcels, @cutoff, @prices)

// New choices give the table other rows, so it goes back to page 1.
fn change_to(next: Choices) {
  @choices = next
  turn_to_page(1)
}

pub fn set_filter(filter: Filter) {
  change_to(Choices { ..@choices, filter })
  if filter.level is some(level) and @inspected?.level != level { @inspected = none }
}

pub fn set_cutoff(cutoff: Cutoff) { change_to(Choices { ..@choices, cutoff }) }

// A field gives its old value again when a slip in it is put right, and that's no change.
pub fn set_prices(prices: Prices) {
  if prices != @prices { change_to(Choices { ..@choices, prices }) }
}

pub fn set_day(day: Day) {
  @is_replaying = false
  show_day(day)
}

fn show_day(day: Day) { change_to(Choices { ..@choices, day }) }

pub fn inspect(place: Place) { @inspected = place }
pub fn stop_inspecting() { @inspected = none }
pub fn colour_by(next: Colouring) { @colouring = next }
pub fn set_table_query(next: Query) { @table_query = next }
pub fn turn_to_page(page: Int) { @table_query = @table_query.with_page(page) }

pub fn toggle_replay() {
  @is_replaying = not @is_replaying
  if @is_replaying and @day == last_day { show_day(0) }
}

task replay {
  run while @is_replaying

  while @day < last_day {
    await sleep(500ms)
    show_day(min(@day + 1, last_day))
  }

  @is_replaying = false
}

task keep_address {
  restart on @choices

  // Browsers limit how often an address may change, so this waits for a drag to settle.
  await sleep(300ms)
  address.write_choices(@choices)
}
