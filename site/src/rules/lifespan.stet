// How long a life is.
pub const visits_in_a_life = 12

pub type Visits = Int where 0 <= it <= visits_in_a_life

// How old a bird looks, counted in visits. Those that it gave up age it too.
pub type Age = Visits
