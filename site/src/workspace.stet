// The valley that's open, and what the storm does to it.
import ./rules/land { Rates, Storm }
import ./rules/routing { route }
import ./valley/valley { Valley }

pub var storm = Storm.thunderstorm

pub live valley = Valley.numbered(1)
pub live covers = @valley.start
pub live now = route(@valley.basin, @covers, Rates {}, @storm)

pub fn choose_storm(chosen: Storm) { @storm = chosen }
