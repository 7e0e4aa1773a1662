// A log in each format that has ever been saved still opens. They're written by hand, so that they
// don't follow the encoder. When the format changes, add a log here, and leave the others alone.
import server/scenarios { write_file }
import ./helpers { expect_error, expect_refused, retake, run_all, with_no_log }

fn with_log(saved: Str, scene: fn()) {
  with_no_log(() => {
    write_file("retake.json", saved)
    scene()
  })
}

// The first format, with every rating and every finding.
const first_log = `
  {
    "departures": { "Ana": "2099-01-16T04:00:00.000Z", "Māui": "2099-01-13T23:30:00.000Z" },
    "moves": [
      { "name": "walk", "cast": ["Ana"], "is_dropped": false, "takes": [
        { "number": 1, "rating": "ok", "cast": ["Ana"], "position": 0, "at": "2027-01-11T20:00:00.579837Z" },
        { "number": 2, "rating": "best", "cast": ["Māui"], "position": 2, "at": "2027-01-11T20:30:00Z" },
        { "number": 3, "rating": "reject", "cast": ["Ana"], "position": 5, "at": "2027-01-11T21:10:00Z" }
      ] },
      { "name": "duel", "cast": ["Ana", "Māui"], "takes": [], "is_dropped": false },
      { "name": "haka", "cast": ["Māui"], "takes": [], "is_dropped": true }
    ],
    "checks": [
      { "equipment": "cameras", "finding": "passed", "at": "2027-01-11T20:10:00Z" },
      { "equipment": { "markers": "Māui" }, "finding": "routine_refit", "at": "2027-01-11T20:20:00Z" },
      { "equipment": "cameras", "finding": "void", "at": "2027-01-11T20:40:00Z" },
      { "equipment": { "markers": "Māui" }, "finding": "failed", "at": "2027-01-11T20:50:00Z" },
      { "equipment": { "markers": "Māui" }, "finding": "slipped_refit", "at": "2027-01-11T21:00:00Z" }
    ]
  }
  `

test "a log from an earlier day is read, and can be added to" with scenarios {
  with_log(first_log, () => {
    expect retake("show walk") == """
      take 1  ok      Tue 12 Jan 2027 09:00  cameras unchecked, Ana unchecked
      take 2  best    Tue 12 Jan 2027 09:30  cameras #1, Māui #2               in doubt, by check 4
      take 3  reject  Tue 12 Jan 2027 10:10  cameras #1, Ana unchecked
      walk is finished, with take 1.

      """
    expect retake("list") == """
      Ana + Māui (Māui leaves Wed 14 Jan 2099 12:30)
        duel  next take 1  not shot yet

      1 move left to shoot.

      Check these before anyone leaves, since a fault could still reopen finished moves:
        Ana's markers  1 move

      """
    expect retake("take walk ok") == "walk take 4: ok, with Ana.\nwalk is finished, with take 4.\n"
  })
}

// The second format added stage hours, the usual minutes, a move's own minutes, and arrivals.
const log_with_settings = `
  {
    "departures": { "Ana": "2099-01-15T04:00:00.000Z", "Tama": "2099-01-12T23:30:00.000Z" },
    "moves": [
      { "name": "walk", "cast": ["Ana"], "is_dropped": false, "minutes": 20, "takes": [] },
      { "name": "haka", "cast": ["Tama"], "is_dropped": false, "takes": [] }
    ],
    "checks": [],
    "hours": { "2099-01-13": [{ "from": "2099-01-12T22:00:00.000Z", "to": "2099-01-12T23:00:00.000Z" }] },
    "usual_minutes": 10,
    "arrivals": { "Tama": "2099-01-12T22:30:00.000Z" }
  }
  `

test "a log with hours, minutes and arrivals is scheduled by them" with scenarios {
  with_log(log_with_settings, () => {
    expect retake("hours 2099-01-13") == "Stage hours on Tue 13 Jan 2099: 11:00-12:00.\n"
    expect retake("schedule") == """
      Tue 13 Jan 2099 11:00  walk  20 min  Ana
      Tue 13 Jan 2099 11:30  haka  10 min  Tama

      2 moves left to shoot.

      """
  })
}

// The third format, which is today's, added a move's chosen take. Here it's a stand-in's, whose
// markers then failed.
const log_with_choice = `
  {
    "departures": { "Ana": "2099-01-15T04:00:00.000Z", "Tama": "2099-01-12T23:30:00.000Z" },
    "moves": [
      { "name": "walk", "cast": ["Ana"], "is_dropped": false, "chosen": 2, "takes": [
        { "number": 1, "rating": "ok", "cast": ["Ana"], "position": 0, "at": "2027-01-06T20:00:00.000Z" },
        { "number": 2, "rating": "best", "cast": ["Tama"], "position": 2, "at": "2027-01-06T20:30:00.000Z" }
      ] },
      { "name": "haka", "cast": ["Tama"], "is_dropped": false, "takes": [
        { "number": 1, "rating": "best", "cast": ["Tama"], "position": 2, "at": "2027-01-06T20:35:00.000Z" }
      ] }
    ],
    "checks": [
      { "equipment": "cameras", "finding": "passed", "at": "2027-01-06T20:10:00.000Z" },
      { "equipment": { "markers": "Tama" }, "finding": "routine_refit", "at": "2027-01-06T20:20:00.000Z" },
      { "equipment": "cameras", "finding": "void", "at": "2027-01-06T20:40:00.000Z" },
      { "equipment": { "markers": "Tama" }, "finding": "failed", "at": "2027-01-06T20:50:00.000Z" }
    ],
    "hours": {},
    "usual_minutes": 5,
    "arrivals": {}
  }
  `

test "a log with a choice that's being passed over is read, and keeps that choice" with scenarios {
  with_log(log_with_choice, () => {
    expect retake("show walk") == """
      take 1  ok    Thu 7 Jan 2027 09:00  cameras unchecked, Ana unchecked
      take 2  best  Thu 7 Jan 2027 09:30  cameras #1, Tama #2               in doubt, by check 4
      walk is finished, with take 1.
      walk's chosen take 2 is in doubt.

      """
    expect retake("checks") == """
      #1  Thu 7 Jan 2027 09:10  the cameras passed
      #2  Thu 7 Jan 2027 09:20  Tama's markers were refitted
      #3  Thu 7 Jan 2027 09:40  void (it was for the cameras)
      #4  Thu 7 Jan 2027 09:50  Tama's markers FAILED

      """
    expect retake("list") == """
      Tama (leaves Tue 13 Jan 2099 12:30)
        haka  next take 2  RESHOOT: doubt on take 1

      1 move left to shoot.
      walk's chosen take 2 is in doubt.

      Check these before anyone leaves, since a fault could still reopen finished moves:
        Ana's markers  1 move

      """
    expect retake("drop WALK") == "walk is dropped.\n"
    expect retake("picks") == "0 moves finished.\n"
    expect retake("move walk Tama ana") == """
      walk is planned for Ana + Tama.
      walk is finished, with take 1.
      walk's chosen take 2 is in doubt.

      """
    expect_refused("schedule", "no day has stage hours. Set them with `retake hours`")
  })
}

test "a well-formed log is still refused if two of its moves have one name" with scenarios {
  with_log(log_with_choice.replace("haka", "WALK"), () => {
    expect_error("list", 3, "the log is damaged, and was left as it is: two moves are called WALK")
  })
}

// With --thorough, this also gives every command damaged copies of each log.
test "every command works on a log of each format" with scenarios {
  with_log(each(first_log, log_with_settings, log_with_choice), () => run_all([
    "performer Mere 2099-01-15 09:00",
    "move run Mere Ana",
    "drop haka",
    "cameras pass",
    "take walk best --after 1",
    "amend walk 1 best",
    "use walk 1",
    "markers Ana fail",
    "refit Ana slipped",
    "amend-check 2 void Mere",
    "hours 2099-01-14 09:00 10:00",
    "minutes 15 run",
    "arrives Mere 2099-01-14 09:30",
    "list",
    "schedule",
    "show walk",
    "picks",
    "checks",
  ]))
}
