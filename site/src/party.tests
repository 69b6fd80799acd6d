import ./fixtures { lounge_of, on_friday }
import ./records { Records }

// Each party's seats and its number of visits.
fn found(rows: Str, sessions: [Str]) -> List<Text> {
  lounge = lounge_of(Records { rows, sessions: on_friday(sessions) }.read())
  parties_of(lounge.seats).map(party => {
    names = lounge.seats[party.first..party.first + party.size].map(seat => seat.name)
    "{names.join(" ")} ({party.visits.size})"
  })
}

test "neighbors are a party if they start at most five minutes apart" {
  expect found("1-5", ["2: 12:00, 18:00", "3: 12:05, 17:00"]) == ["2 3 (2)"]
  expect found("1-5", ["2: 12:05, 18:00", "3: 12:00, 17:00"]) == ["2 3 (2)"]
  expect found("1-5", ["2: 12:00, 18:00", "3: 12:06, 17:00"]) == ["2 (1)", "3 (1)"]
  expect found("1-5", ["2: 12:06, 18:00", "3: 12:00, 17:00"]) == ["3 (1)", "2 (1)"]
}

test "a party doesn't reach across an empty seat, an aisle or a row's end" {
  sessions = ["1: 12:00, 13:00", "3: 12:00, 13:00", "4: 12:00, 13:00", "5: 12:00, 13:00"]
  expect found("1-3 | 4\n5", sessions) == ["1 (1)", "3 (1)", "4 (1)", "5 (1)"]
}

test "a chain is one party, however long, and its turn comes at its first start" {
  chain = ["1: 12:15, 13:00", "2: 12:10, 13:00", "3: 12:05, 13:00", "4: 12:00, 13:00"]
  expect found("6 | 1-5", chain + ["6: 12:01, 13:00"]) == ["1 2 3 4 (4)", "6 (1)"]
}

test "a later session of a visit doesn't join a neighbor who starts then" {
  sessions = ["2: 12:00, 14:00", "2: 14:00, 18:00", "3: 14:00, 18:00"]
  expect found("1-5", sessions) == ["2 (1)", "3 (1)"]
}

test "two visits at one seat count as one seat, and are a party only through a neighbor" {
  twice = ["2: 12:00, 12:02", "2: 12:04, 13:00"]
  expect found("1-5", twice) == ["2 (1)", "2 (1)"]
  expect found("1-5", twice + ["3: 12:02, 13:00"]) == ["2 3 (3)"]
}
