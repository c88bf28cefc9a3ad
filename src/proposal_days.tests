// It's Monday 1 March at 2:30 pm.
import ../share/limits { Volume }
import ../share/tankers { Answer }
import ../share/test_dates { march }
import ./forecast
import ./samples { afternoon, proposals_for, tank_with }
import ./usage

// Returns days of March, counting on past its end. The tankers' ids are "0", "1" and so on.
fn days_for(moved_id: Text?, tank: Tank, proposals: [OpenProposal]) -> List<Int> {
  on_offer(tank, proposals, moved_id, afternoon()).map(it => time.days_between(march(0), it.day))
}

test "another tanker is offered the days of its own window, unless they'd spoil another's" {
  tank = tank_with(14_000, 6_000)
  expect days_for(none, tank, []) == [2, 3]
  expect days_for(none, tank, proposals_for([2])) == [4, 5]
  expect days_for(none, tank, proposals_for([3])) == [4, 5]
  expect days_for("0", tank, proposals_for([3])) == [2, 3]

  // It can fill the gap before one that's too late, or follow that one on its own day.
  expect days_for(none, tank, proposals_for([2, 6])) == [4, 5, 6, 7]
}

test "a move is refused if it would make a later tanker too late" {
  // On the 4th or 5th it would fit after the other, whose window would then close on the 3rd.
  expect days_for("0", tank_with(14_000, 6_000), proposals_for([2, 4])) == [2, 3]
}

test "a tanker can go ahead of one that's too late, even if that one then has no room" {
  // The tank is empty as the 6th begins. After a load on the 5th, the next fits on the 7th.
  tank = tank_with(14_000, 3_000)
  troubles = [proposals_for([6]), proposals_for([6, 5])].map(
    proposals => tank.schedule(proposals, afternoon()).tankers.map(it => it.trouble)
  )
  expect troubles == [[some(:too_late)], [none, some(:too_early)]]
  expect days_for(none, tank, proposals_for([6])).has(5)
}

test "a dry tank's second tanker can go ahead of its first" {
  expect days_for(none, tank_with(0, 3_000), proposals_for([2])) == [1, 3, 4, 5]
}

test "with no forecast there's no second tanker, even ahead of one that has a warning" {
  tank = Tank { ..tank_with(0, 1), supply: none }
  var proposals = proposals_for([each(1, 2, 5)])
  expect days_for(none, tank, proposals).is_empty() and days_for("0", tank, proposals) == [1, 2]
  proposals[0].answer = :declined("")
  expect days_for(none, tank, proposals) == [1, 2]

  // These two were proposed while there was a forecast.
  expect days_for("0", tank, proposals_for([4, 6])) == [1, 2]
}

test "a 31st tanker is refused, but any of 31 can be moved" {
  tank = tank_with(14_000, 6_000)
  expect days_for(none, tank, proposals_for(List.filled(29, 0))) == [2, 3]
  expect days_for(none, tank, proposals_for(List.filled(30, 0))).is_empty()
  expect days_for("0", tank, proposals_for(List.filled(31, 0))) == [2, 3]
}

test "the days are found at once, though they're years away" {
  // A load fits now, but none can go ahead of the one for day 3,000. That leaves 1,002 L too much.
  tank = tank_with(1_980_000, 1, size: 2_000_000)
  expect days_for(none, tank, proposals_for([3_000])) == List.filled_by(28, i => 4_002 + i)
}

type Day = Int where -1 <= it <= 70
type Tenths = Int where 0 <= it <= 10
type Pace = Int where 0 <= it <= 4
type Planned = List<(Day, Answer, Bool)> where it.size <= 5

test "the days on offer are the first 28 of all the days that would be accepted" (
  planned: Planned,
  tenths: Tenths,
  pace: Pace,
  is_large: Bool,
  is_move: Bool,
) {
  size: Volume = if is_large { 40_000 } else { 12_000 }
  daily = forecast.Rate([331, 700, 1_999, 6_000, 30_000][pace])
  tank = tank_with(usage.Litres(size * tenths / 10), daily, size)
  var proposals = proposals_for(planned.map(it => Int(it.0)))
  for i, (_, answer, is_small) in planned {
    proposals[i].answer = answer
    if is_small { proposals[i].terms.litres = 5_000 }
  }

  moved_id: Text? = if is_move { "0" } else { none }
  id = moved_id else "added"
  before = tank.schedule(proposals, afternoon())
  accepted = List.filled_by(400, day => day).filter(day => {
    terms = Terms { day: march(day), litres: 12_000, made_at: afternoon() }
    changed = proposals.filter(it => it.id != id) + [OpenProposal { id, terms, answer: :awaited }]
    refusal(before, tank.schedule(changed, afternoon()), id) is none
  })

  expect days_for(moved_id, tank, proposals) == accepted[..min(28, accepted.size)]
}
