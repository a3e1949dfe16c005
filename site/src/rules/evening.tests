import ./children { Gait }
import ./power { Lamp }
import ./streets { Spot, at }

const west = 0
const middle = 1
const east = 2
const south = 3

// Two streets in the shape of a T, with a grand lamp at its foot.
fn junction(children: [Child], season: Season = :autumn) -> Evening {
  streets = [Street.between(at(0, 0), at(80, 0)), Street.between(at(40, 0), at(40, 40))]
  lamps = [
    Lamp { spot: at(0, 0), circuit: 0 },
    Lamp { spot: at(40, 0), circuit: 0 },
    Lamp { spot: at(80, 0), circuit: 0 },
    Lamp { spot: at(40, 40), circuit: 0, kind: :grand },
  ]

  Evening(streets, Grid(lamps, [2]), children, season)
}

fn child_at(spot: Spot, gait: Gait = :walking, supper_ticks: Size = 5000) -> Child {
  Child { spot, door: at(40, 20), gait, supper_ticks }
}

fn Evening.play(edit self, taps: [Int], ticks: Int) {
  for lamp in taps { _ = @tap(lamp) }
  for _ in 0..ticks { @tick() }
}

fn Evening.spots(self) -> List<Spot> { @children.map(child => child.spot) }

test "a lamp draws everyone in sight, each at their own pace, once it has begun to glow" {
  var evening =
    junction(Gait.all.map(gait => child_at(at(0, 0), gait: gait)) + [child_at(at(40, 6))])
  evening.play([east], 24)
  expect evening.spots() == [at(0, 0), at(0, 0), at(0, 0), at(40, 6)]
  evening.play([], 60)
  expect evening.spots() == [at(20, 0), at(30, 0), at(60, 0), at(40, 6)]
}

test "a child stays put in a tie, even if both lamps lie the same way" {
  var evening = junction([child_at(at(10, 0))])
  evening.play([middle, east], 300)
  expect evening.spots() == [at(10, 0)]
  expect evening.activity_of(evening.children[0]) == :torn
  evening.play([middle], 300)
  expect evening.spots() == [at(80, 0)]
}

test "the lamp that was lit first wins only until the other has warmed up" {
  var evening = junction([child_at(at(0, 0))])
  evening.play([east], 25)
  evening.play([west], 300)
  expect evening.spots() == [at(37, 0)]
}

test "a lamp overhead holds a child against a plain lamp, but not against a grand one" {
  var evening = junction([child_at(at(40, 0))])
  evening.play([middle], 100)
  evening.play([east], 300)
  expect evening.spots() == [at(40, 0)]
  evening.play([east, south], 300)
  expect evening.is_everyone_home()
}

test "a child goes in at their own door, while a friend walks on" {
  var evening = junction([child_at(at(40, 0)), Child { ..child_at(at(40, 0)), door: at(20, 0) }])
  evening.play([south], 300)
  expect evening.spots() == [at(40, 20), at(40, 40)]
  expect evening.score() == 1 and not evening.is_over()
}

test "a quick child can be peeled off at a corner before a slow one reaches it" {
  var evening = junction([child_at(at(0, 0), gait: :scooting), child_at(at(0, 0))])
  evening.play([middle], 64)
  evening.play([middle, south], 300)
  expect evening.spots() == [at(40, 20), at(20, 0)]
}

test "a child who stopped just short of a corner turns it, and doesn't miss their door" {
  var evening = junction([34, 35, 39, 45, 46].map(x => child_at(at(x, 0))))
  evening.play([south], 300)
  expect evening.children.map(child => child.is_home()) == [false, true, true, true, false]
}

test "a supper counts only if it's still warm as the child comes in" {
  // The lamp glows from tick 25, so the twentieth pace is taken at tick 64.
  var evening = junction([64, 65].map(ticks => child_at(at(40, 0), supper_ticks: ticks)))
  evening.play([south], 300)
  expect evening.children.map(child => child.had_warm_supper()) == [false, true]
  expect evening.score() == 1 and evening.clock == 64
}

test "night falls ten seconds after the last supper goes cold" {
  var evening = junction([100, 40].map(ticks => child_at(at(0, 0), supper_ticks: ticks)))
  evening.play([], 1000)
  expect evening.is_over() and evening.clock == 600 and evening.score() == 0
}

test "the score is settled at the very tick when the last supper is saved or goes cold" {
  // The child at the crossing comes in at tick 64, and the other never sees the lamp.
  (other_supper, settled_at) = each((10, 64), (100, 100))
  var evening = junction([child_at(at(40, 0)), child_at(at(0, 0), supper_ticks: other_supper)])
  evening.play([south], settled_at - 1)
  expect not evening.is_settled()
  evening.play([], 1)
  expect evening.is_settled() and evening.score() == 1 and not evening.is_over()
}

test "a child who has reached the lamp is told apart from one who can't see it" {
  var evening = junction([at(0, 0), at(80, 0), at(40, 40), at(40, 20)].map(spot => child_at(spot)))
  evening.play([east], 30)
  activities = evening.children.map(child => evening.activity_of(child))
  expect activities == [:walking, :under_a_lamp, :in_the_dark, :home]
}

fn Evening.losses(self) -> List<Int> { @children.map(child => 5000 - child.supper_ticks) }

test "in winter alone, the dark costs three ticks for one, until a lamp has begun to glow" {
  (season, at_first, later) = each((Season.winter, 72, [82, 82, 102]), (:autumn, 24, [34, 34, 34]))
  children = [at(0, 0), at(80, 0), at(40, 40)].map(spot => child_at(spot))
  var evening = junction(children, season: season)
  evening.play([east], 24)
  expect evening.losses() == [at_first, at_first, at_first]
  evening.play([], 10)
  expect evening.losses() == later
  expect evening.children.map(child => evening.is_cooling_fast(child))
    == [false, false, season == :winter]
}

test "a child in a tie is in the light, until the fuse blows" {
  var evening = junction([child_at(at(10, 0))], season: :winter)
  evening.play([west, east], 124)
  expect evening.losses() == [172]
  evening.play([middle], 100)
  expect evening.losses() == [472]
}

test "a supper that's cold, or whose child is in, isn't cooling fast" {
  children = [child_at(at(0, 0), supper_ticks: 4), child_at(at(40, 20)), child_at(at(0, 0))]
  var evening = junction(children, season: :winter)
  evening.play([], 2)
  expect evening.children.map(child => child.supper_ticks) == [0, 5000, 4994]
  expect evening.children.map(child => evening.is_cooling_fast(child)) == [false, false, true]
}

test "a winter night falls ten seconds after the score is settled, by a cold supper or a warm one" {
  // The child at the crossing comes in at tick 64, and the other never sees the lamp.
  (other_supper, settled_at) = each((10, 64), (300, 100), (301, 101), (6000, 2000))
  children = [child_at(at(40, 0)), child_at(at(0, 0), supper_ticks: other_supper)]
  var evening = junction(children, season: :winter)
  evening.play([south], 9000)
  expect evening.is_over() and evening.clock == settled_at + 500 and evening.score() == 1
}

test "a straggler who comes in doesn't put off a winter night" {
  children = [at(40, 0), at(0, 0)].map(spot => child_at(spot, supper_ticks: 30))
  var evening = junction(children, season: :winter)
  evening.play([], 200)
  evening.play([south], 1000)
  expect evening.children[0].is_home() and evening.clock == 510
}

test "the same taps light the same lamps and walk the same paces in both seasons" (
  taps: List<(u8, u8)>,
) {
  children = Gait.all.map(gait => child_at(at(0, 0), gait: gait, supper_ticks: 1_000_000))
  var autumn = junction(children), winter = junction(children, season: :winter)
  for (lamp, ticks) in taps {
    autumn.play([lamp % 4], ticks)
    winter.play([lamp % 4], ticks)
    expect winter.spots() == autumn.spots() and winter.grid == autumn.grid
  }
}
