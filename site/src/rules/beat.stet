// The game is one chain of beats. Each holds all that's needed to sound it and to draw it, so the
// ear, the eye and the judge work from the same facts.
import ./form { Form }
import ./pace { Length, Turns }
import ./snow { Snow }
import ./tower { Side, Tower }
import ./verdict { verdict_on }

pub const tune_beats = 32

// A beat's place in the tune.
pub type Place = Int where 0 <= it < tune_beats
pub type Step = Int where 1 <= it <= 4

// The count borrows four beats that lead back to the top of the tune, and the lift holds the last
// of them. The new balls show off to the tune's closing cadence.
const count_place = 4
const lift_place = 7
const show_place = 28

// You wait, pat the snow four times, roll, and lift the ball. Then your ball hums for two steps and
// the neighbor's answers for two. Once the heads are on, there's only the lullaby.
pub type Act = wait | count(Step) | roll | lift | show(Step) | lullaby

// What the next beat has been asked to do.
pub type Prompt = carry_on | start | count_again

// While a ball rolls, each beat begins with the crunch that ends turn number `turns`.
pub type Beat {
  pub readonly at: Int,
  pub readonly length: Length,
  pub readonly act: Act,
  pub readonly place: Place,
  pub readonly turns: Turns,
  pub readonly tower: Tower,
  pub readonly is_tapped: Bool,
}
  claim match @act {
    :wait => not @tower.is_finished() and @turns == 0
    :count(_) => not @tower.is_finished() and @turns < tower.turns_of_snow(@tower.balls.size)
    :roll => not @tower.is_finished() and @turns <= tower.turns_of_snow(@tower.balls.size)
    :lift => not @tower.is_finished() and @turns >= tower.fewest_turns
    :show(_) => @tower.balls.size > 0 and @turns == 0
    :lullaby => @tower.is_finished()
  }
  // A beat that the player has to follow takes its length from the snow and the ball's size alone.
  claim if @act.is_followed() { @length == pace.turn_length(@tower.snow, @turns) }

pub fn Act.is_followed(self) -> Bool { self is :count(_) | :roll }

// The empty yards, before the game begins.
pub fn Beat.new(snow: Snow) -> Beat {
  Beat {
    at: -2000,
    length: 1000,
    act: :wait,
    place: 0,
    turns: 0,
    tower: Tower(snow),
    is_tapped: false,
  }
}

// Two unfinished snowmen, waiting for their next balls.
pub fn Beat.partway(take built: Tower) -> Beat {
  require not built.is_finished()

  Beat { ..Beat(built.snow), tower: built }
}

// Two finished snowmen, about to sing the lullaby from the top.
pub fn Beat.encore(take built: Tower) -> Beat {
  require built.is_finished()

  Beat { ..Beat(built.snow), act: :lullaby, place: tune_beats - 1, tower: built }
}

pub fn Beat.ends_at(self) -> Int { @at + @length }

// Whether a press during this beat is off the crunches. Pressing along with the pats is no fumble.
pub fn Beat.is_fumbled_at(self, heard: Int) -> Bool {
  snow = @tower.snow
  match @act {
    :roll => @at + snow.leeway < heard < @ends_at() - snow.leeway
    :count(4) => verdict_on(snow, heard - @ends_at()) == :early
    else => false
  }
}

// How many balls are on one side's snowman. The neighbor's newest lands two steps after yours.
pub fn Beat.balls_on(self, side: Side) -> Size {
  if side == :neighbor and @act is :show(1 | 2) { @tower.balls.size - 1 } else { @tower.balls.size }
}

pub fn Beat.put_off_until(edit self, at: Int) { @at = max(@at, at) }

pub fn Beat.next(self, prompt: Prompt, form: Form) -> Beat {
  claim result.at == @at + @length
  claim result.tower.snow == @tower.snow

  // Each turn is a little longer than the last, whatever the player presses.
  claim if result.act == :roll {
    result.turns == @turns + 1 and @length < result.length and result.length * 50 <= @length * 51
  }

  // A ball grows only by rolling, and keeps its size until it's on the snowman.
  claim if result.act is :count(_) | :lift { result.turns == @turns }

  claim result.is_tapped == (form.needs_help and result.act is :count(_) | :roll)

  // Each ball takes the tune from the top, and both a roll and the lullaby go through it in order.
  claim if result.act == :roll { result.place == result.turns - 1 }
  claim if result.act == :lullaby { result.place == (@place + 1) % 32 }

  // The lullaby comes once the heads have shown off, and then goes on.
  claim (result.act == :lullaby) == (@tower.balls.size == 5 and @act is :show(4) | :lullaby)

  // A count starts just when it's asked for, and its four pats lead into the roll.
  spec is_asked = if @act == :wait {
    prompt == :start
  } else {
    @act.is_followed() and prompt == :count_again
  }

  claim (result.act == :count(1)) == (is_asked and result.act != :lift)
  claim if @act is :count(step) and not is_asked {
    if step == 4 { result.act == :roll } else { result.act == :count(step + 1) }
  }

  claim if @act == :roll and not is_asked { result.act is :roll | :lift }

  // A ball stops when the beat is lost or the snow runs out, and at no other time.
  spec is_lost = form.has_lost_the_beat() and @turns >= tower.fewest_turns
  claim (result.act == :lift)
    == (@act == :roll and (is_lost or @turns == 32 - 4 * @tower.balls.size))

  // Every ball goes onto the snowman at the size that it reached, and stays there.
  claim result.tower.balls == if @act == :lift { @tower.balls + [@turns] } else { @tower.balls }

  act = @next_act(prompt, form)
  turns: Turns = match act {
    :roll => @turns + 1
    :show(_) => 0
    else => @turns
  }

  Beat {
    at: @ends_at(),
    length: if act.is_followed() {
      pace.turn_length(@tower.snow, turns)
    } else {
      pace.eased(@length)
    },
    act,
    place: @next_place(act),
    turns,
    tower: if @act == :lift { @tower.topped_with(@turns) } else { @tower },
    is_tapped: form.needs_help and act.is_followed(),
  }
}

fn Beat.next_act(self, prompt: Prompt, form: Form) -> Act {
  match @act {
    :wait => if prompt == :start { :count(1) } else { :wait }
    :roll if @is_out_of_snow() => :lift
    :roll if form.has_lost_the_beat() and @turns >= tower.fewest_turns => :lift
    :count(_) | :roll if prompt == :count_again => :count(1)
    :count(step) if step < 4 => :count(step + 1)
    :count(_) | :roll => :roll
    :lift => :show(1)
    :show(step) if step < 4 => :show(step + 1)
    :show(_) | :lullaby => if @tower.is_finished() { :lullaby } else { :wait }
  }
}

pub fn Beat.is_out_of_snow(self) -> Bool { @turns == tower.turns_of_snow(@tower.balls.size) }

fn Beat.next_place(self, act: Act) -> Place {
  match act {
    :count(step) => count_place + step - 1
    :roll => @turns
    :lift => lift_place
    :show(step) => show_place + step - 1
    :wait | :lullaby => (@place + 1) % tune_beats
  }
}
