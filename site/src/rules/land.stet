// What can cover the land, how each cover treats rain, and the storms that can fall on it.
import fields
import json { Json }

pub table Cover | label: Str {
  forest        | "Forest"
  field         | "Field"
  pavement      | "Pavement"
  wetland       | "Wetland"
  strip         | "Grass strip"
}

pub Cover is fields.Fields

pub type Percent = Int where 0 <= it <= 100, "Enter a whole number from 0 to 100."
pub type Millimeters = Int where 0 <= it <= 2000, "Enter a whole number from 0 to 2,000."
pub type GramsPerCubicMeter = Int where 0 <= it <= 50_000, "Enter a whole number from 0 to 50,000."

pub table Storm | label: Str     | depth: Millimeters {
  shower        | "Shower"       | 12
  steady_rain   | "Steady rain"  | 25
  thunderstorm  | "Thunderstorm" | 50
  cloudburst    | "Cloudburst"   | 100
}

pub data CoverRates {
  // The first rain soaks in, up to this depth, and then this share of the rest runs off.
  soaks: Millimeters,
  sheds: Percent,
  // How much soil that runoff picks up on a usual slope.
  erodes: GramsPerCubicMeter,
  // The depth of passing water that it can hold, and the share of soil that it filters from more.
  holds: Millimeters,
  traps: Percent,
}

// The numbers here are plausible, but they weren't measured anywhere.
pub data Rates {
  forest: CoverRates = CoverRates { soaks: 20, sheds: 20, erodes: 50, holds: 2, traps: 10 },
  field: CoverRates = CoverRates { soaks: 8, sheds: 50, erodes: 3000, holds: 0, traps: 0 },
  pavement: CoverRates = CoverRates { soaks: 1, sheds: 95, erodes: 150, holds: 0, traps: 0 },
  wetland: CoverRates = CoverRates { soaks: 5, sheds: 90, erodes: 0, holds: 400, traps: 70 },
  strip: CoverRates = CoverRates { soaks: 15, sheds: 30, erodes: 100, holds: 25, traps: 60 },
  // The share of each pond that's empty when the storm begins, and of soil that settles from its
  // overflow.
  pond_room: Percent = 10,
  pond_traps: Percent = 50,
}

pub Cover is Json
pub Storm is Json
pub CoverRates is Json
pub Rates is Json

pub fn Rates.for_cover(self, cover: Cover) -> read CoverRates {
  claim result == [@forest, @field, @pavement, @wetland, @strip][Int(cover)]

  match cover {
    :forest => @forest
    :field => @field
    :pavement => @pavement
    :wetland => @wetland
    :strip => @strip
  }
}

// Takes each rate that was edited on the way from `was` to `now`, and leaves the others.
pub fn Rates.with_edits(self, was: Rates, now: Rates) -> Rates {
  claim if self == was { result == now }
  claim if now == was { result == self }

  Rates {
    forest: @forest.with_edits(was.forest, now.forest),
    field: @field.with_edits(was.field, now.field),
    pavement: @pavement.with_edits(was.pavement, now.pavement),
    wetland: @wetland.with_edits(was.wetland, now.wetland),
    strip: @strip.with_edits(was.strip, now.strip),
    pond_room: edited(@pond_room, was.pond_room, now.pond_room),
    pond_traps: edited(@pond_traps, was.pond_traps, now.pond_traps),
  }
}

fn CoverRates.with_edits(self, was: CoverRates, now: CoverRates) -> CoverRates {
  CoverRates {
    soaks: edited(@soaks, was.soaks, now.soaks),
    sheds: edited(@sheds, was.sheds, now.sheds),
    erodes: edited(@erodes, was.erodes, now.erodes),
    holds: edited(@holds, was.holds, now.holds),
    traps: edited(@traps, was.traps, now.traps),
  }
}

fn edited(rate: Int, was: Int, now: Int) -> Int {
  if now == was { rate } else { now }
}
