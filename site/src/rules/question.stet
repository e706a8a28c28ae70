// What all the advice is asked: at these rates, in this storm, what would keep back the most soil,
// or the most water?
import ./land { Rates, Storm }
import ./runoff { Measure }

pub data Question { rates: Rates, storm: Storm, measure: Measure }
