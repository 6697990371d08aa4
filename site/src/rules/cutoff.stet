// The cut-off is the least grade that's worth milling. A person can choose 0.40 to 1.40 g/t.

pub const least_cutoff = 40
pub const most_cutoff = 140
pub type Cutoff = Int where least_cutoff <= it <= most_cutoff
