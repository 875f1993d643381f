import ./samples { Plan }

test "the notes say how each bead stalled, and which obstacle is in the way" {
  expect text(Race { ..samples.mixed(), challenger: none }) == """
    Rank  Name           Time  Notes
          Challenger        -  found no track that finishes
       1  Ramp        1.400 s
       1  Twin        1.400 s
       3  Detour      2.253 s
       -  Hill              -  stalls at (1.29, -0.41) after 1.051 s and slides back
       -  Flat              -  never leaves the start
       -  Shelf             -  stalls at (2.19, -0.30) after 2.361 s and sticks
       -  Cheat       1.423 s  illegal: touches obstacle 1
       -  Wall              -  illegal: touches obstacle 2; stalls at (-1.29, -0.41) after 1.051 s and slides back

    """
}

test "the table shows any race" (plan: Plan) {
  race = plan.race()
  field = samples.racers(race)
  lines = text(race).lines().map(line => copy line)
  rows = lines[if race.challenger is none { 2 } else { 1 }..]
  expect rows.size == field.size
  for i, racer in field {
    expect rows[i][..4].trim().to_int() == racer.rank
    [name, shown, ..] = rows[i][4..].words().list() else panic("a row has a name and a time")
    expect name == racer.name and rows[i].contains("illegal") == (racer.role == "illegal")
    match racer.outcome {
      :finished(time) =>
        expect shown.to_float() is some(said) and said.is_near(F64(time) / 1e6, 0.000_500_1)
      :stalled(_) => expect shown == "-"
    }
  }
}
