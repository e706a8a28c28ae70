// Each rate's name and unit, for the rates editor and the handout.
import ./land { Cover, Rates }

pub table Treatment | label: Str | unit: Str {
  soaks             | "soaks up" | "mm"
  sheds             | "sheds"    | "%"
  erodes            | "erodes"   | "g per m³"
  holds             | "holds"    | "mm"
  traps             | "traps"    | "%"
}

pub type RateName = land(Cover, Treatment) | pond_room | pond_traps

pub fn RateName.label(self) -> Text {
  match self {
    :land(cover, treatment) => "{cover.label} {treatment.label}"
    :pond_room => "Room left in ponds"
    :pond_traps => "Soil that a full pond traps"
  }
}

pub fn RateName.unit(self) -> Text {
  match self {
    :land(_, treatment) => treatment.unit
    :pond_room | :pond_traps => "%"
  }
}

pub fn RateName.value_in(self, rates: Rates) -> Int {
  match self {
    :land(cover, :soaks) => rates.for_cover(cover).soaks
    :land(cover, :sheds) => rates.for_cover(cover).sheds
    :land(cover, :erodes) => rates.for_cover(cover).erodes
    :land(cover, :holds) => rates.for_cover(cover).holds
    :land(cover, :traps) => rates.for_cover(cover).traps
    :pond_room => rates.pond_room
    :pond_traps => rates.pond_traps
  }
}

// The rates that aren't the usual ones, in the order of the rates editor.
pub fn edited_rates(rates: Rates) -> List<RateName> {
  claim every name: RateName {
    result.has(name) == (name.value_in(rates) != name.value_in(Rates {}))
  }

  claim result.is_empty() == (rates == Rates {})

  of_land = Cover.all.flat_map(cover => Treatment.all.map(it => RateName.land(cover, it)))
  (of_land + [:pond_room, :pond_traps]).filter(
    name => name.value_in(rates) != name.value_in(Rates {})
  )
}

// No rate goes without a name, so two handouts that list the same values had the same rates.
pub proof fn names_every_rate(a: Rates, b: Rates) {
  require every name: RateName { name.value_in(a) == name.value_in(b) }
  claim a == b

  prove every cover: Cover { a.for_cover(cover) == b.for_cover(cover) } by {
    prove Treatment.all.all(
      it => RateName.land(cover, it).value_in(a) == RateName.land(cover, it).value_in(b)
    )
  }

  prove RateName.pond_room.value_in(a) == RateName.pond_room.value_in(b)
  prove RateName.pond_traps.value_in(a) == RateName.pond_traps.value_in(b)
}
