import ./helpers { room, units }
import ./reader

fn set(measurement: Size, length: Amount) -> Candidate {
  :exact(:length(measurement, units(F64(length)), :wrong_digit))
}

// Returns the corrections that fit, and how many combinations failed on the way.
fn outcome(text: Str, take options: List<List<Candidate>>) -> (List<Correction>?, Int) {
  sheet = reader.parse(text)
  var faults = List<Fault>(), budget = Budget.new(1_000_000)
  fit = first_fit(sheet, sheet.all_rooms(), options, edit faults, edit budget)
  (fit?.corrections, faults.size)
}

test "a blank takes the value that the other measurements force" {
  expect outcome(room("R", "437r 300r 400r 300r"), [[:blank(1), :blank(0)]]).0
    == some([Correction.length(0, units(400.0), :misread)])
}

test "a correction has to leave its room with a definite shape" {
  expect outcome(room("R", "500r ?r 400r ?r"), [[set(0, 400), :blank(0)]]).0 is none
}

test "two gaps can't both correct the same measurement" {
  expect outcome(room("R", "500r 300r 400r 300r"), [[set(0, 600)], [set(0, 400)]]).0 is none
}

test "gaps that have nothing to do with a fault aren't searched" {
  var text = "", options = List<List<Candidate>>()
  for index in 0..20 {
    text.add(room("R{index}", "500r 300r 400r 300r"))
    options.push([set(4 * index, 400), set(4 * index + 2, 500)])
  }

  options[19] = [set(76, 600), set(78, 600)]
  expect outcome(text, options) == (none, 2)
}

test "a change to a rival is tried, as well as one to a suspect" {
  // The bath overlaps the hall by 1. That rests on its wall B, until wall D is the shorter.
  hall = room("Hall", "400r 200r 180l 300r 220r 500r", ["door d on D at 150 width 80 thickness 10"])
  bath = room("Bath", "200r 300r 200r 300r", ["door d on D at 69 width 80"])
  expect outcome(bath + hall, [[set(3, 301), set(3, 299)]]).0
    == some([Correction.length(3, units(299.0), :wrong_digit)])
}

test "changes that are too small to remove a gap aren't tried" {
  small = List.filled_by(9, step => set(0, 501 + step))
  options: List<List<Candidate>> = [small, [set(1, 301), set(2, 451), set(2, 501)]]
  expect outcome(room("R", "500r 300r 400r 300r"), copy options[..1]) == (none, 1)
  expect outcome(room("R", "500r 300r 400r 300r"), options).0 == some([
    Correction.length(0, units(501.0), :wrong_digit),
    Correction.length(2, units(501.0), :wrong_digit),
  ])
}
