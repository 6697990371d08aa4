// What the person has chosen, and the figures that follow from it.
import ./made_up/mine { Mine, last_day, page_seed }

pub var mine = Mine(page_seed)
pub var cutoff = 80
pub var day = last_day
