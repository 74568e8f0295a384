import ../rules/samples { beats_of }
import ../rules/snow { Snow }
import ./camera
import ./pose

const balls = [32, 7, 24, 5, 11]

// The latest ball, whether it's loose or has just landed.
fn ball_at(current: Beat, now: Int, side: Side) -> Ball? {
  if Instant(current, now, 600.0).loose_ball(side) is some(ball) { return ball }
  if current.act is not :show(_) { return none }
  layout.seat(current.tower, side, current.balls_on(side) - 1)
}

test "your ball comes round at each crunch, and the neighbor's at each huff" {
  for current in beats_of(balls, each(Snow.all)) {
    for cue in score.cues(current) {
      instant = Instant(current, cue.at, 600.0)
      if cue.sound is :crunch(turns, _) { expect instant.spin(:you) == F64(turns) }
      if cue.sound is :huff(_) {
        expect instant.spin(:neighbor).is_near(instant.spin(:neighbor).round(), 0.01)
      }
    }
  }
}

test "a ball never jumps, from its first turn to its place on the snowman" {
  side = each(Side.you, Side.neighbor)
  beats = beats_of(balls, each(Snow.all))
  for i, current in beats {
    if current.act is not :roll | :lift | :show(_) { continue }
    before = ball_at(beats[i - 1], current.at, side) else panic("the ball came from nowhere")
    after = ball_at(current, current.at, side) else panic("the ball has vanished")
    expect (after.x - before.x).hypot(after.y - before.y) < 2.0
    expect (after.radius - before.radius).abs() < 1.0
  }
}

test "the largest balls and their builders stay in the picture, on a phone or a desk" {
  (width, height) = each((390, 800), (1280, 800), (2560, 900))
  side = each(Side.you, Side.neighbor)
  for current in beats_of([32, 28, 24, 20, 16], each(Snow.all)) {
    for now in current.at..current.ends_at() by 100 {
      sky = camera.sky(current, now)
      instant = Instant(current, now, camera.yard(sky, width, height))
      expect pose.of(side, instant).from_fence < instant.yard - 15.0
      if instant.loose_ball(side) is some(ball) { expect ball.y - ball.radius > -sky }
    }
  }
}

test "however near your lane comes, you and your ball stay in the picture" {
  nearness = each(0.3, 0.7, 1.0)
  for current in beats_of([32, 28, 24, 20, 16], each(Snow.all)) {
    for now in current.at..current.ends_at() by 100 {
      sky = camera.sky(current, now)
      instant = Instant(current, now, camera.yard(sky, 390, 800))
      near = camera.Closeup(nearness)
      expect near.x - near.scale * (pose.of(:you, instant).from_fence + 15.0) > -instant.yard
      ball = instant.loose_ball(:you) else continue
      close = camera.Closeup(camera.ball_nearness(instant, nearness))
      expect (close.x + close.scale * ball.x).abs() + close.scale * ball.radius < instant.yard
      expect close.y + close.scale * (ball.y - ball.radius) > -sky
    }
  }
}

test "a tossed ball leaves from your lane and lands on the snowman, however near you are" {
  for current in beats_of(balls, :packed).filter(one => one.act == :lift) {
    expect camera.ball_nearness(Instant(current, current.at, 335.0), 1.0) == 1.0
    expect camera.ball_nearness(Instant(current, current.ends_at(), 335.0), 1.0) == 0.0
  }
}

test "your lane comes forward only in a tall window" {
  expect camera.room(390, 800) == 1.0
  for (width, height) in [(1280, 800), (800, 390), (2560, 1440), (900, 900)] {
    expect camera.room(width, height) == 0.0
  }

  expect camera.Closeup(0.0) == camera.Closeup { x: 0.0, y: 0.0, scale: 1.0 }
}
