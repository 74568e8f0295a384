# Snow Over the Fence

A gentle rhythm game, about three minutes long. You roll five snowballs, your neighbor rolls five slightly better ones, and the two snowmen turn out to be halves of one lullaby. The page synthesizes all of its own sound.

Turn your sound on. After four pats, press **Space**, click or tap each time your ball comes round with a crunch, and slow down as it grows. **Escape** pauses, and has settings for the volume and for wireless headphones. There are three kinds of snow, and **Warm up** finds the one that suits you, along with your headphones' delay. **R** rolls your newest ball again. At the end you can hear either half alone, or copy a link at which your snowmen will sing.

    stet run --watch      # serves it at http://127.0.0.1:8080, and needs Node 22.15 or later
    stet prove            # proves the claims
    stet test             # runs the tests, a few of them in Chromium
    stet test --scripts   # also listens to the built page, and needs Python 3.10 or later
    stet release          # writes the site to site/dist

It's written in Stet, whose pages are experimental. It has only been tried in Chromium. Its sound has been measured, but nobody has listened to it, or tried it on real headphones.

## The snow

| Snow | First turn | Each turn adds | Leeway for a hit |
|-|-|-|-|
| Powder, the gentlest | 760 ms | 6 ms | 180 ms |
| Packed | 700 ms | 14 ms | 130 ms |
| Wet | 800 ms | 16 ms | 90 ms |

Pats go at the pace of the coming turn, and each snow has its own look and crunch. Every rule holds in every snow, with that snow's numbers.

You can choose the snow beside each button that's for starting a new snowman. The browser remembers your choice, which is Packed at first. A snowman is rolled in one snow from its first ball to its last, and the page names it. Its address ends in `&snow=powder` or `&snow=wet`, and without that it's Packed. An unknown snow makes it a bad link, and no link changes your choice.

## The warm-up

**Warm up** is on the title card and in the pause settings. The neighbor knocks sixteen times, 800 ms apart, and nothing else sounds. You listen to four, and press along with twelve. A press belongs to a knock from 250 ms before it to just under 550 ms after, and each of the twelve that has exactly one press gives a lateness. That allows for the delays that the browser reports, but not for your headphone setting.

Two seconds after the last knock he offers a headphone delay. It's the middle lateness (the lower of two), rounded to the nearest 10 ms with halves going up, and kept within 0 to 400. He suggests Wet if nine latenesses are within 30 ms of it, or else Packed for 60 ms, or else Powder for 150 ms. Otherwise he couldn't tell, and offers neither.

A warm-up never costs or earns a turn, a hit or a fumble, and only **Use these** changes a setting. Anything that would pause a roll calls it off. However you leave it, you're back at the title card or the pause that you came from.

## Rolling a ball again

**Roll it again** is offered up by the pause button while the game waits for your next ball, on a half-built snowman's screen, and in the lullaby. It says that it takes the last ball off. **R** alone does the same. It isn't offered with empty yards, once you've asked for a ball, or in a pause or a warm-up, and R does nothing then.

Each time, just the newest ball comes off each snowman, and those beneath keep their sizes. The two stop humming, the address drops the ball at once, and four pats count you in. The new ball starts from nothing, and has as much snow as the old one had. If he was tapping, he goes on until you recover.

The new ball stays, even if it's smaller, and can be rolled again as often as you like. Back undoes each Roll it again, one at a time, and Forward returns. The snowman looks and sings just like one that got the same balls at the first try. Once new heads are on, the lullaby starts from the top, with both halves.

It's rolled with your present volume and headphone delay. A first ball is rolled in your present choice of snow too, since it leaves the yards empty. **Any later ball is rolled in its snowman's snow, whatever you've chosen since,** because a snowman has one snow.

## Stray taps

A pause that you didn't ask for may come up under your finger. So it's dimmed, and ignores taps and clicks anywhere in the window, until it has been in sight for two seconds with none. **Carry on** and the keys work at once. The same goes for the pause or the title card that comes back when a warm-up is called off by lost sound, a hidden tab or another window, since a phone call may do all three. In a pause that you opened, everything works at once.

The lullaby's controls are dimmed too, and take no tap or click that begins in their first two seconds. They're at rest by then, and tapping doesn't put that off.

## Limits

- From 350 ms after a crunch, nobody can tell late from early. Such a press is called early for the next crunch if it's within 350 ms of that, and otherwise he takes it for no press. If you're on the crunch and are told anything else, a warm-up can find your delay.
- A later ball that's rolled again keeps its snowman's snow, so a gentler snow needs a new snowman.
- The bound on late help, of one turn at most, covers 200 ms of delay, counting your headphone setting.
- A ball is in the address only once it has landed, so a reload while it's rolling or being lifted loses it.
- A short gap in the sound that the device doesn't announce may cost a fumble.
- R needs a Latin keyboard layout, and the title card needs a window about 330 px high.
- A well-chosen steady pace can roll a short ball whole, with no slowing down. A press every 800 ms makes a full head in Powder, as 770 does in Packed.

## Its rules

Each rule says what's proved of it, in all three snows, and what's only tested. These gaps apply to them all:

- The proofs are about the game's decisions, in site/src/rules, and the lists of sounds that audio/score.stet makes. They say nothing of a call that panics.
- The page's wiring is only tested. That's session.stet, warm_up.stet, pause.stet and app.stet, which pass in the time and your presses, and send the sounds on. So are the address, the picture, the speaker, and how each sound is made and how loud it is.
- Whatever depends on a snow's numbers is tested in each snow.

A *beat* is one pulse of the game, such as a pat, a turn or a beat of the lullaby. A *fumble* is a crunch that you press early or late for, or miss. The game's *timer* ticks about every 40 ms, and plans each beat a little before it's heard. A *stall* is when the page is held up for so long that the next beat can't start on time.

**The slowing is smooth.**
- Proved: Each turn is as long as the table of snows says, and so at most 2% longer than the last, whatever you press. Each beat starts exactly as the last one ends, except after a stall or a pause. Every turn starts with a crunch, and no other beat has one.
- Only tested: Pats and crunches come out of Web Audio within 5 ms of their times. A crunch has a sharp start, and stands out from the humming. A player who goes by sound alone can roll a whole ball, and one who keeps to the pats' pace loses a first ball. Another steady pace can roll a short ball whole, as "Limits" says.

**Presses are judged against what you hear.**
- Proved: A crunch is judged once, by the first press from 350 ms before it to 260 ms after, and is a fumble if there's none. That press is a hit exactly when it's within the snow's leeway. If the page is held up after a press on the beat, it waits three more ticks for that press, unless a stall forgives the crunch. Whenever the game sees the speaker's clock move, its idea of what you're hearing is within 40 ms of that clock, less the delay.
- Only tested: The delay includes both of those that the browser reports, and your headphone setting. A key or a tap is timed by when you made it, however the game was started. A hit chimes and a fumbled press scuffs, even on a slow page. Holding the key gets nowhere, and nor does drumming on it at least every 170 ms in Powder, 220 in Packed or 260 in Wet.

**The neighbor taps until you recover.**
- Proved: His help starts when you have two fumbles, and stops at your third hit in a row. Three hits in a row clear your fumbles, and so does a new ball, though help that has started carries over. Every pat and turn that's planned while he's helping starts with a knock, and no other beat has one.
- Proved, with up to 200 ms of delay, counting your headphone setting: If the timer ticks at least every 55 ms, each beat takes account of every crunch before it. If it ticks at least every 200 ms, the knocks start and end, and a lost ball stops, one turn late at most.
- Only tested: The page plays those knocks. He sets off as soon as one is due, and is seen to make each, from the first. Whole balls on slow pages keep to that one turn.

**His advice fits your latest fumble.**
- Proved: The game remembers your latest fumble through hits, pauses and the start of the next ball. He never helps before there has been one.
- Proved: A first press that's too late for a hit, but under 350 ms after its crunch, is called late. A crunch is called missed only once it was 350 ms old three ticks ago, or at a press that's at least that long after it. Waiting for that word doesn't put the fumble off.
- Only tested: While he taps, on any ball, he says to slow down if it was early, to keep up if it was late, and to join in if it was missed. The page shows the same word, and neither flashes another first, even if the sound is lost just before your press.

**A long roll hums deep.**
- Proved: A ball stops exactly when its snow runs out, or when it has made at least five turns and you have five fumbles that haven't been cleared. It goes onto the snowman at that size. More turns never raise a note of the line that it shares with the neighbor's ball, unless they take the fourth ball past the gutters. Each ball that the game counts as landed hums every note of its part, unless you ask for the other half alone.
- Only tested: Which balls it counts as landed, on each side. One more turn never raises your ball's average pitch, even at the gutters. A ball that used all its snow averages at least an octave below one that was lost at once. Those two are tried for every size, on every height of snowman.

**The neighbor's is slightly better.**
- Proved: His ball has one more turn, and is wider by under a tenth. He huffs in each of your turns and in one more, never so near a crunch that pressing with him would be a hit.
- Only tested: His phrase has one more note.

**Any two snowmen sound lovely.**
- Proved: Any two hums, huffs or chimes of one beat are a unison, third, fourth, fifth or sixth apart, give or take octaves. As the music is written, no note runs past the end of its beat.
- Only tested: The lullaby plays every note of every ball at its written time and length, though its sound rings on a little. The voices are in tune, and the fullest moments don't clip before the echo is added.

**The phrases mesh past the gutters.**
- Proved: Every finished snowman is taller than the gutters. Once your ball is past them, its notes are written on the beats, and those of his answer in the gaps. The two heads have the whole tune between them, whatever their size. Each roll goes through the tune in order, and so does the lullaby.
- Only tested: The notes are played where they're written. The voices draw together as they climb. Each half can be heard alone, and comes from its own side.

**A pause or a stall costs nothing.**
- Proved: Crunches that hadn't been judged yet aren't held against you. A ball that has turns to come is counted in again at its own pace, and one that you've asked for still starts.
- Only tested: What pauses the game, that a held key does so once, and that the sound then fades out and comes back. Space carries on wherever the focus is, apart from Start over and Warm up.

**Losing the sound pauses the game.**
- Proved: The game counts running sound as lost in just two cases. One is that the device says that it has stopped. The other, after its first 120 ms, is that what you should be hearing is more than the snow's leeway past all the sound that the device has made. Sound that's yet to start is never lost, and lost sound stays lost even if it comes back. While there's sound, you can't be too late for a crunch that the device has yet to make.
- Only tested: A stop pauses the game within a second, in a count, in a roll, between balls or in the lullaby, and costs no fumble. It stays paused until you carry on, and with no sound nothing rolls and no press is judged. A browser with no Web Audio can be played by eye.

**A stray tap costs nothing.**
- None of this is proved.
- Only tested: While you go on tapping, no control but Carry on works on a card that you didn't ask for, and nor does a tap outside it. That's tried with a finger and a mouse, and on a page that's held up. The lullaby's controls take no early tap, even as they slide in. Between balls, the only controls are by the pause button, clear of the snowmen.

**No snowman is lost.**
- None of this is proved.
- Only tested: At every height, the address brings back the snow and each ball that has landed. Back brings back each snowman that Roll it again, Start over or Build another has changed, with its balls and its snow, and Forward returns. No card or speech covers the snowmen then, on a desk or a phone.

**A snowman has one snow.**
- Proved: Every beat of a game is timed and judged in the snow that the game began in, whatever presses, pauses and stalls there are. Taking a ball off keeps that snow, unless it leaves the yards empty.
- Only tested: A new snowman begins in your choice, and a link's in the link's. A first ball that's rolled again begins a new snowman. Only you change the choice, and it outlasts a reload. Each snow has its own look and crunch, and the same notes.

**Roll it again takes off just the newest pair.**
- Proved: Exactly the balls beneath are left, and asking again straight away is refused. The next tick plans the first pat of a ball with no turns and no fumbles, with a knock if he was helping. Once a game is under way, it's allowed just when there's a ball to take off, and you're hearing the lullaby, or a wait in which you haven't asked for a ball.
- Only tested: The button and R go by that, work on a half-built snowman's screen too, and do nothing in a pause or a warm-up. A held key, a double click or R with another key costs no extra ball. The address drops the ball at once, its humming stops, and the new one has your present delay. The button fits a phone.

**A ball that was rolled again leaves no trace.**
- Proved: What's left is the same snowman as before the old ball went on, and the game starts afresh from there. All that it remembers is how you were doing, so that his help can go on.
- Only tested: With new heads, the balls stand where their link's do, and the lullaby opens with the same notes, in both halves.

**The warm-up finds your delay and your snow.**
- Proved: Its only sounds are sixteen knocks, 800 ms apart. Each of the last twelve gives a lateness just when it has exactly one press. The delay and the snow follow from those as "The warm-up" says, so at least nine of those presses would be hits with what he offers. His answer is never due until two seconds after the last knock.
- Only tested: Presses are timed by when you made them and the browser's delays alone. The page shows each press, the knocks that are left, and his answer. A leftover press or a held key doesn't accept it.

**A warm-up costs nothing.**
- None of this is proved.
- Only tested: A ball carries on afterward as from any pause, and only Use these saves anything. Escape, a hidden tab, another window or lost sound calls it off, and the knocks stop.

In test/, four scripts run the built page in Chromium and measure the samples that Web Audio renders. They step the clock themselves and make up the events and the device's delays and stops, so they can't tell whether a real device reports those truly.

## Where the brief was silent

- Powder's leeway takes up more of a press's reach, so drumming that's a little slower than 170 ms can hit it by luck. Drumming every 200 ms still loses the first ball before it's half rolled.
- A link may also say `&snow=packed`. A snow in an address that has no snowman is ignored.
- A warm-up can be called off while its answer is showing, which is the same as Not now. Back calls it off too, and so does the cross in the corner. A stall doesn't, since it can't move the knocks. Its answer has the focus on Use these, and a page that was held up first waits three ticks for the presses that were made meanwhile.
- A half-built snowman's screen has the choice of snow but no Warm up, which is in the pause once you've carried on.
- Space does what it did before there was a **Roll it again**, even with the focus on that button, so it works the button only in the lullaby. Enter always does. R works with Caps Lock on, but not with Shift.
- A finished snowman's link offers Roll it again only once they're singing.
- In a tall window, such as a phone's, your lane comes toward you as the game starts, to about twice the size at 390 by 800. The neighbor and both snowmen stay in view behind it, and you go back to the fence for the lullaby.
- There's snow for 32 turns of the first ball, and four fewer for each after it. No ball makes fewer than five, so every game ends in the lullaby. Each new ball waits for a press, or for Roll it again.
- The whole page has one pulse, so the finished balls slow down along with the one that you're rolling.
- The neighbor's advice goes by the verdict, and changes as soon as a new fumble has its word.
- Your hits chime your half of the tune, and the neighbor's huffs have his half in them, from the first ball on. A chime that would be heard more than two thirds of a turn after its crunch is left out, which takes about 330 ms of delay or more.
- The heads only have two registers, an octave apart, so that the tune stays the same tune. So does the fourth ball if it's past the gutters, where it sings harmony. A head drops at 11 turns, and that ball at 10. Two registers are enough, though a head that's lost after six hits is as deep as a perfect one.
- "Deep if you kept it rolling long" is about your ball alone. The turn that takes the fourth ball past the gutters changes its part, so single notes may rise while its phrase as a whole falls. The turn that takes the third past them shares the same line out afresh, and leaves the neighbor more of its upper notes, which can raise his average by up to two semitones.
- Each ball goes in the page's address as it lands, so a reload goes on from there, and Back undoes **Start over** or **Build another**. A half-built snowman comes back with the number of balls that are left, and offers **Carry on**, **Roll it again** and **Start over**. Space carries on, unless the focus is on Start over. A ball that hadn't landed is rolled afresh. The address and the history are all that keep a snowman, so the plain address always starts a new one, and Back goes only as far as the browser remembers.
- Hiding the tab pauses the game, and so does leaving the window once you've asked for a ball, until it stops rolling. After a pause or a stall, the ball is counted in again at its own pace, and no fumble is charged. A crunch that's forgiven still counts as a turn, so you can pause your way through a whole ball.
- If you carry on before the sound is back, the game waits, and each press asks the device again. Space carries on from any pause, even one that you didn't ask for, unless the focus is on Start over or Warm up, which it presses. The rest of the interrupted turn is silent, and a press in it doesn't scuff.
- A device may stop its clock without saying so. In its first 120 ms of sound, that's taken for a slow start. Later, a gap that's shorter than the snow's leeway plus its delay goes unnoticed, and puts the beat back by that much.
- Sound is sent before it's heard. With up to 200 ms of delay, counting your headphone setting, and ticks up to 200 ms apart, the knocks start and end, and a lost ball stops, one turn late at most. The ticks are timed by the speaker's clock. Beyond either limit they may be later, and a longer gap can be a stall.
- A crunch with no press costs its fumble 260 ms after it's heard. It's called missed at about 500 ms, since the page waits three ticks of 40 ms for any presses that it was too busy to take, and that word stays until the next crunch. A press that the browser hands over later still can't undo either.

## The code

- **site/src/rules** has the game and the music, with no vars or views. Start at beat.stet.
- **site/src/audio** scores each beat, works out its samples, and plays them.
- **site/src/picture** draws the beat that's being heard, in SVG.
- **site/src/session.stet** keeps those in step, and app.stet is the page.
- **site/src/warm_up.stet** runs a warm-up, by the rules in drill.stet and offer.stet.
- **site/src/shield.stet** keeps stray taps off controls that have just come up.

It uses Stet's look, dialog, toasts and icons. It leaves out widgets/shortcuts, since Space is timed by each event's stamp, and Escape and R need no palette, and widgets/tooltips, since its only icons are a pause sign and a cross. The snows are plain radio buttons, so that all three show at once and Space is left free.
