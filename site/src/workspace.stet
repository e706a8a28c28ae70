// The valley that's open, and what the storm does to it.
import ./valley/valley { Valley }

pub live valley = Valley.numbered(1)
pub live covers = @valley.start
