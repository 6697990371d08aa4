// Keeps the filters, the cut-off, the day and the prices in the page's address, so that a link or a
// reload shows the same figures.
import router
import ./made_up/geology { planned_cutoff }
import ./made_up/mine { Day, last_day }
import ./rules/crew { Excavator, Shift }
import ./rules/cutoff { Cutoff }
import ./rules/filter { Filter }
import ./rules/parcel { Level }
import ./rules/prices { Price, Prices, Recovery, usual_prices }

pub data Choices { filter: Filter, cutoff: Cutoff, day: Day, prices: Prices }

// Anything that's missing or makes no sense gets its usual value.
pub fn read_choices() -> Choices {
  Choices {
    filter: Filter {
      level: Level.all.first_where(level => level.elevation == number("level")),
      shift: Shift.from_name(router.query("shift") else ""),
      excavator: Excavator.from_name(router.query("excavator") else ""),
    },
    cutoff: Cutoff.of(number("cutoff") else planned_cutoff) else planned_cutoff,
    day: Day.of(number("day") else last_day) else last_day,
    prices: Prices {
      price: Price.of(number("price") else usual_prices.price) else usual_prices.price,
      recovery: Recovery.of(number("recovery") else usual_prices.recovery)
        else usual_prices.recovery,
    },
  }
}

fn number(name: Str) -> Int? { (try router.query(name)).to_int() }

pub fn write_choices(choices: Choices) {
  if choices == read_choices() { return }
  level = if choices.filter.level is some(chosen) { "{chosen.elevation}" } else { "all" }
  shift = choices.filter.shift?.name else "all"
  excavator = choices.filter.excavator?.name else "all"
  Prices { price, recovery } = choices.prices
  router.replace(
    "?level={level}&shift={shift}&excavator={excavator}&cutoff={choices.cutoff}&day={choices.day}&price={price}&recovery={recovery}"
  )
}
