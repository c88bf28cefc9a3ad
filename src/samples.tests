// Plain values that tests share. They need no server.
import ../share/limits { Volume }
import ../share/tankers { OpenProposal, Terms }
import ../share/test_dates { march, march_at }
import ./forecast { Level, Rate }
import ./schedule { Supply, Tank }
import ./state { Details }
import ./usage { Delivery, Litres, Reading }

// Most tests use this building. A load fits once its tank is down to 8,000 L.
pub const kaveri = Details {
  name: "Kaveri Flats",
  area: "Velachery",
  address: "12, 3rd Main Road",
  phone: "98400 12345",
  tank: 20_000,
  load: 12_000,
}

pub fn reading(day: Int, litres: Litres, hour: Int = 8) -> Reading {
  Reading { at: march_at(day, hour), litres }
}

pub fn delivery(day: Int, litres: Litres, hour: Int = 8) -> Delivery {
  Delivery { at: march_at(day, hour), litres }
}

pub fn afternoon() -> Moment { march_at(1, 14) + 30m }

// A tank that held this much at 8 am.
pub fn tank_with(litres: Litres, daily: Rate, size: Volume = 20_000) -> Tank {
  supply = Supply { start: Level { at: march_at(1, 8), litres }, daily }
  Tank { size, load: 12_000, supply, is_dry: litres == 0 }
}

// They were proposed in this order.
pub fn proposals_for(days: [Int]) -> List<OpenProposal> {
  List.filled_by(days.size, i => {
    terms = Terms { day: march(days[i]), litres: 12_000, made_at: march_at(1, 9) + 1m * i }
    OpenProposal { id: "{i}", terms, answer: :awaited }
  })
}
