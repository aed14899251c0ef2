import random
import ./cards { Camera, Card }
import ./model { Fault, Frame, Outset, Point, Season, Slip, Slips, Tables, Tour, Wait }
import ./samples { Role, at, zone_named }
import ./timeline { Limits }
import ./visits

fn role_of(point: Point, card: [Point]) -> Role {
  if not point.is_video { return :still }
  match card.filter(other => other.counter == point.counter) {
    [_] => :lone_video
    [first, _] if first == point => :video_before
    else => :video_after
  }
}

fn cameras_of(season: Season) -> List<Camera> {
  season.points().chunks_by(point => point.camera[..]).map(own => Camera {
    name: own[0].camera,
    cards: own.chunks_by(point => point.card[..]).map(points => Card {
      name: points[0].card,
      pictures: points.filter_map(point => {
        role_of(point, points).picture(point.path(), try point.counter, point.clock)
      }),
    }),
  })
}

fn Report.rows(self, table: Table) -> List<Text> {
  var rows = List<Text>()
  @write(table, row => rows.push(row.trim_end().utf8_lossy()))
  copy rows[1..]
}

fn tables_of(season: Season) -> Tables {
  var problems = List<Problem>()
  zone = if season.outset is none { Zone {} } else { zone_named(model.zone_name) }
  log = visits.parse(season.log(), at("2027-01-01 00:00"), edit problems, zone).visits
  limits = Limits { max_gap: model.max_gap_days * 86_400, tolerance: model.tolerance }
  cameras = survey.examine_all(cameras_of(season), log, limits, edit problems)
  report = Report { cameras, problems, night: Night { dusk: model.dusk, dawn: model.dawn }, zone }
  Tables {
    pictures: report.rows(:pictures),
    stretches: report.rows(:stretches),
    nights: report.rows(:nights),
    problems: model.digest(report.rows(:problems)),
  }
}

test "the tables are the model's, whatever the log gets wrong" (season: Season) {
  expect tables_of(season) == season.tables()
}

fn one_of<T: Copy>(edit rng: random.Rng, choices: [T]) -> T { choices[rng.below(choices.size)] }

fn few_slips(edit rng: random.Rng) -> Slips {
  List.filled_by(one_of(edit rng, [0, 0, 0, 1, 1, 2]), _ => {
    if rng.below(2) == 0 { Slip.exact } else { one_of(edit rng, Slip.all) }
  })
}

// Most generated logs are so wrong that little is left of them. These are mostly right.
fn likely_season(edit rng: random.Rng) -> Season {
  tours = List.filled_by(1 + rng.below(3), _ => Tour {
    went_in: few_slips(edit rng),
    frames: List.filled_by(rng.below(6), _ => Frame {
      wait: one_of(edit rng, Wait.all),
      fault: if rng.below(4) == 0 { one_of(edit rng, Fault.all) } else { none },
      is_damaged: rng.below(8) == 0,
      logged: few_slips(edit rng),
    }),
    came_out: few_slips(edit rng),
  })

  Season { cameras: [tours], junk: [], is_log_reversed: rng.below(2) == 0 }
}

test "the tables are the model's for logs with a few slips, which reach every kind of row" {
  var rng = random.new(1), statuses = Set<Text>(), with_nights = Set<Text>(), set_aside = 0
  for _ in 0..500 {
    season = likely_season(edit rng)
    tables = tables_of(season)
    expect tables == season.tables()
    statuses.extend(tables.pictures.map(row => "{row.split(',').list()[6]}"))
    for row in tables.stretches {
      if not row.ends_with(",0") { with_nights.add(row.split(',').list()[4]) }
    }

    set_aside += tables.problems.count(row => row.starts_with("contradiction"))
  }

  expect statuses.keys().sorted() == ["anchored", "disputed", "no_clock", "unanchored"]
  expect with_nights.keys().sorted() == ["anchored", "unanchored"]
  expect set_aside > 100
}

test "the tables are the model's around each change of the clocks" {
  var rng = random.new(2), with_offsets = 0, refused = 0
  for outset in Outset.all {
    for round in 0..80 {
      season = Season { ..likely_season(edit rng), outset, lacks_offsets: round % 2 == 0 }
      tables = tables_of(season)
      expect tables == season.tables()
      with_offsets += tables.pictures.count(row => row.contains("-05:00"))
      refused += tables.problems.count(row => row.starts_with("bad_log_line"))
    }
  }

  expect with_offsets > 10 and refused > 10
}
