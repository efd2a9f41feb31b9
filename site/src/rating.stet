// How well a finished voyage did.

pub type Stars = Int where 1 <= it <= 3

// Three stars are for using at most a quarter of the spare, and two for at most half.
pub spec fn earned(over_par: Int, spare: Int) -> Int {
  if 4 * over_par <= spare { 3 } else if 2 * over_par <= spare { 2 } else { 1 }
}

// The most water that a voyage may spend and still get this many stars.
pub fn water_limit(stars: Stars, par: Size, spare: u8) -> Int {
  claim never panics
  claim every spent in par..=par + spare {
    (spent <= result) == (stars <= earned(spent - par, spare))
  }

  claim par <= result <= par + spare

  match stars {
    3 => par + spare / 4
    2 => par + spare / 2
    else => par + spare
  }
}

pub fn stars_for(spent: Int, par: Size, spare: u8) -> Stars {
  claim never panics
  claim result == earned(spent - par, spare)

  if spent <= water_limit(3, par, spare) { return 3 }
  if spent <= water_limit(2, par, spare) { return 2 }
  1
}

pub proof fn thrift_is_never_punished(less: u32, more: u32, par: u32, spare: u8) {
  claim if less <= more { stars_for(less, par, spare) >= stars_for(more, par, spare) }
  claim stars_for(par, par, spare) == 3
}

expect [11, 21, 22, 31, 32, 51].map(spent => stars_for(spent, 11, 40)) == [3, 3, 2, 2, 1, 1]
