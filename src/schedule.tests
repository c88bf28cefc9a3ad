// It's Monday 1 March at 2:30 pm, and each figure was worked out by hand.
import time
import ../share/test_dates { march_at }
import ./samples { afternoon, proposals_for, tank_with }

fn troubles(tank: Tank, proposals: [OpenProposal], now: Moment = afternoon()) -> List<Trouble?> {
  tank.schedule(proposals, now).tankers.map(it => it.trouble)
}

test "each tanker's window allows for those before it" {
  planned = tank_with(14_000, 6_000).schedule(proposals_for([6, 2, 4]), afternoon())
  expect planned.tankers.map(it => it.window.map(window => (window.fits_at, window.empty_at))) == [
    some((march_at(2, 8), march_at(3, 16))),
    some((march_at(4, 8), march_at(5, 16))),
    some((march_at(6, 8), march_at(7, 16))),
  ]
  expect planned.runs_out_at() == march_at(9, 16)
}

test "within a day, tankers go by when they were last proposed, for as long as they fit" {
  var proposals = proposals_for([1, 1, 2, 2, 2])
  proposals[0].terms.made_at = march_at(1, 10)
  planned = tank_with(30_000, 30_000, size: 40_000).schedule(proposals, afternoon())
  expect planned.tankers.map(it => copy it.proposal.id) == ["1", "0", "2", "3", "4"]
  expect planned.tankers.filter_map(it => it.window?.fits_at) == [
    march_at(1, 9) + 36m,
    march_at(1, 19) + 12m,
    march_at(2, 4) + 48m,
    march_at(2, 14) + 24m,
    march_at(3, 0),
  ]
  expect planned.tankers.map(it => it.trouble) == [none, none, none, none, some(:too_early)]
  expect planned.runs_out_at() == march_at(3, 22) + 24m
}

test "a tanker that's declined, has passed or has no room brings no water" {
  var proposals = proposals_for([0, 1, 2, 3])
  proposals[2].answer = :declined("")
  proposals[3].terms.litres = 20_001
  planned = tank_with(14_000, 6_000).schedule(proposals, afternoon())
  expect planned.tankers.map(it => it.trouble)
    == [some(:passed), some(:too_early), none, some(:other_load)]
  expect planned.runs_out_at() == march_at(3, 16)
}

test "a tanker that's too late, or of another load, still brings its own litres" {
  tank = tank_with(14_000, 6_000)
  expect tank.schedule(proposals_for([5]), afternoon()).runs_out_at() == march_at(7, 0)

  // There's room for 6,000 L today, though not for a full load.
  var small = proposals_for([1])
  small[0].terms.litres = 6_000
  expect tank.schedule(small, afternoon()).runs_out_at() == march_at(4, 16)
}

test "a tanker on the window's first or last day has no warning" {
  tank = tank_with(13_000, 2_000)  // Its window is from 8 pm on the 3rd to 8 pm on the 7th.
  expect [2, 3, 7, 8].flat_map(day => troubles(tank, proposals_for([day])))
    == [some(:too_early), none, none, some(:too_late)]
}

test "a dry tank's tanker is still flagged for another load, or for any other day" {
  dry = tank_with(0, 3_000)
  tank = each(dry, Tank { ..dry, supply: none })
  cases = [(1, 12_000), (2, 12_000), (3, 12_000), (3, 6_000), (4, 12_000)]
  found = cases.flat_map(((day, load)) => {
    troubles(Tank { ..tank, load: Volume(load) }, proposals_for([day]), march_at(2, 9))
  })

  later = if tank.supply is none { Trouble.no_forecast } else { Trouble.too_late }
  expect found == [some(:passed), none, none, some(:other_load), some(later)]
}

test "a dry tank's today or tomorrow is only for the first tanker that counts" {
  dry = tank_with(0, 3_000)
  expect troubles(dry, proposals_for([1, 1])) == [none, some(:too_early)]
  expect troubles(Tank { ..dry, supply: none }, proposals_for([1, 2])) == [none, some(:no_forecast)]

  var proposals = proposals_for([0, 1, 1, 2])
  proposals[1].answer = :declined("")
  planned = dry.schedule(proposals, afternoon())
  expect planned.tankers.map(it => it.counts and it.finds_dry) == [false, false, true, false]
  expect planned.tankers[3].window?.fits_at == march_at(2, 22) + 30m
}

test "a tanker on the calendar's last day is flagged if there's no room until after it" {
  var proposals = proposals_for([1, 1])
  for edit proposal in proposals {
    proposal.terms.day = time.Date { year: 9999, month: 12, day: 31 }
    proposal.terms.litres = 2_000_000
  }

  tank = Tank { ..tank_with(2_000_000, 1, size: 2_000_000), load: 2_000_000 }
  expect troubles(tank, proposals) == [some(:too_late), some(:too_early)]
}
