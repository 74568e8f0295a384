# Snow Over the Fence

This is a gentle rhythm game about slowing down, which takes about three minutes and can be played with your eyes shut. You roll five snowballs, your neighbor rolls five slightly better ones, and the two snowmen turn out to be halves of one lullaby. The page synthesizes all of its own sound.

## How to play

Turn your sound on, and press **Start rolling**. After four pats, press **Space**, click or tap each time your ball comes round with a crunch. Each turn takes a little longer as the ball grows, so slow down with it. If you lose the beat, the neighbor taps it on the fence.

**Escape** pauses, and has settings for the volume and for wireless headphones. **Warm up** finds your headphones' delay and the snow that suits you, and **R** rolls your newest ball again. At the end you can hear either half alone, or copy a link at which your snowmen will sing.

## How to run it

The game is written in Stet, whose pages are experimental. With Node 22.15 or later, run this in the project's folder:

    stet run --watch

Then play at <http://127.0.0.1:8080>. To hear two finished snowmen, open <http://127.0.0.1:8080/?snowman=32-28-24-20-16> and press **Hear them sing**.

    stet prove            # proves the claims
    stet test             # runs the tests, some of them in Chromium
    stet test --scripts   # also listens to the built page, and needs Python 3.10 or later
    stet release          # writes the site to site/dist

## What's proved, and what's only tested

The game's decisions are proved, in all three snows. The slowing is smooth, presses are judged fairly, the neighbor helps until you recover, and a pause costs nothing. Any two snowmen harmonize as their music is written, and the warm-up's answer follows from your presses. The proofs cover site/src/rules and the lists of sounds that audio/score.stet makes, and say nothing of a call that panics.

The rest is only tested, in each snow where its numbers matter. That's the wiring that passes in the time and your presses and sends the sounds on, the screens, the address, the picture, the speaker, and how each sound is made and how loud it is.

The scripts in test/ measure the samples that Web Audio renders. They step the clock themselves, and make up the events and the device's delays and stops, so they can't tell whether a real device reports those truly. The game has only been tried in Chromium, and nobody has listened to it or tried real headphones.

## The rules

Each subject has its rules, marked where they're proved or tested, and then its limits.

A *beat* is one pulse of the game, such as a pat, a turn or a beat of the lullaby. A *fumble* is a crunch that you press early or late for, or miss. The game's timer *ticks* about every 40 ms, and plans each beat a little before it's heard. A *stall* is when the page is held up for so long that the next beat can't start on time.

### The snow

| Snow | First turn | Each turn adds | Leeway for a hit |
|-|-|-|-|
| Powder, the gentlest | 760 ms | 6 ms | 180 ms |
| Packed | 700 ms | 14 ms | 130 ms |
| Wet | 800 ms | 16 ms | 90 ms |

You choose the snow beside each button that starts a new snowman, and it's Packed at first. The page names your snowman's snow.

- **Proved:** A snowman has one snow. Every beat is timed and judged in the snow that the game began in, whatever presses, pauses and stalls there are. Taking a ball off keeps that snow, unless it leaves the yards empty.
- **Only tested:** A new snowman begins in your choice, and so does a first ball that's rolled again. Only you change the choice, never a link, and it outlasts a reload. Each snow has its own look and crunch, and the same notes.
- **Limit:** A gentler snow needs a new snowman, even for a later ball that's rolled again.

### Rolling a ball

Each ball waits until you ask for it, and four pats count it in at the pace of the coming turn. There's snow for 32 turns of the first ball, and four fewer for each after it. Every game ends in the lullaby. The whole page has one pulse, so the finished balls slow down with the one that you're rolling.

- **Proved:** Each turn is as long as the table says, and so at most 2% longer than the last, whatever you press. Each beat starts exactly as the last one ends, except after a stall or a pause. Every turn starts with a crunch, and no other beat has one.
- **Proved:** A ball stops exactly when its snow runs out, or when it has made at least five turns and you have five fumbles that haven't been cleared. It goes onto the snowman at that size.
- **Only tested:** Pats and crunches come out of Web Audio within 5 ms of their times. A crunch has a sharp start, and stands out from the humming. A player who goes by sound alone can roll a whole ball, and one who keeps to the pats' pace loses a first ball.
- **Limit:** A well-chosen steady pace can roll a short ball whole. A press every 800 ms makes a full head in Powder, as 770 does in Packed.

### Presses

A crunch with no press costs its fumble about 260 ms after it's heard, before anyone knows whether it was late or missed.

- **Proved:** A crunch is judged once, by the first press from 350 ms before it to 260 ms after, and is a fumble if there's none. That press is a hit exactly when it's within the snow's leeway. If the page is held up after a press on the beat, it waits three more ticks for that press, unless a stall forgives the crunch.
- **Proved:** A first press that's too late for a hit, but under 350 ms after its crunch, is called late. A crunch is called missed only once it was 350 ms old three ticks ago, or at a press that's at least that long after it. Waiting for that word doesn't put the fumble off.
- **Proved:** Whenever the game sees the speaker's clock move, its idea of what you're hearing is within 40 ms of that clock, less the delay.
- **Only tested:** The delay includes both of those that the browser reports, and your headphone setting. A key or a tap is timed by when you made it, however the game was started. A hit chimes and a fumbled press scuffs, even on a slow page. The page names each fumble without flashing another word first, even if the sound is lost just before your press, and "missed" comes at about 500 ms and stays until the next crunch.
- **Only tested:** Holding the key gets nowhere, and nor does drumming on it at least every 170 ms in Powder, 220 in Packed or 260 in Wet. Slower drumming can hit Powder by luck, but every 200 ms still loses the first ball before it's half rolled.
- **Limits:** From 350 ms after a crunch, nobody can tell late from early. Such a press is early for the next crunch if it's within 350 ms of that, and otherwise is taken for no press. If that happens though you're on the crunch, a warm-up can find your delay. A press that the browser hands over after those three ticks can't undo a fumble or its word.

### The neighbor

- **Proved:** His ball has one more turn than yours, and is wider by under a tenth. He huffs in each of your turns and in one more, never so near a crunch that pressing with him would be a hit.
- **Proved:** His help starts when you have two fumbles, and stops at your third hit in a row. Three hits in a row clear your fumbles, and so does a new ball, though help that has started carries over. Every pat and turn that's planned while he's helping starts with a knock, and no other beat has one.
- **Proved:** The game remembers your latest fumble through hits, pauses and the start of the next ball, and he never helps before there has been one.
- **Only tested:** The page plays those knocks. He sets off as soon as one is due, and is seen to make each, from the first. While he taps, he says to slow down if your latest fumble was early, to keep up if it was late, and to join in if it was missed. That changes as soon as a new fumble has its word.
- **Limit:** Sound is sent before it's heard, so his help can lag. These bounds are proved for up to 200 ms of delay, counting your headphone setting, and are tested on whole balls. If the timer ticks at least every 55 ms by the speaker's clock, each beat takes account of every crunch before it. If it ticks at least every 200 ms, the knocks start and end, and a lost ball stops, one turn late at most. With more delay or longer gaps they may be later, and a longer gap can be a stall.

### The music

From the first ball on, your hits chime your half of the tune, and the neighbor's huffs have his half in them.

- **Proved:** Any two hums, huffs or chimes of one beat are a unison, third, fourth, fifth or sixth apart, give or take octaves. As the music is written, no note runs past the end of its beat. Each ball that the game counts as landed hums every note of its part, unless you ask for the other half alone.
- **Proved:** A long roll hums deep. More turns never raise a note of the line that your ball shares with his, unless they take the fourth ball past the gutters, which changes its part.
- **Proved:** Every finished snowman is taller than the gutters. Once your ball is past them, its notes are written on the beats, and those of his answer in the gaps. The two heads have the whole tune between them, whatever their size. Each roll goes through the tune in order, and so does the lullaby.
- **Only tested:** Which balls count as landed, on each side. The lullaby plays every note of every ball at its written time and length, though its sound rings on a little. The voices are in tune and draw together as they climb, and the fullest moments don't clip before the echo is added. Each half can be heard alone, and comes from its own side. His phrase has one more note than yours.
- **Only tested,** for every size on every height of snowman: One more turn never raises your ball's average pitch, even at the gutters. A ball that used all its snow averages at least an octave below one that was lost at once.
- **Limits:** The heads have only two registers, an octave apart, so that the tune stays the same tune, and so does a fourth ball that's past the gutters, where it sings harmony. A head drops at 11 turns and that ball at 10, so a head that's lost after six hits is as deep as a perfect one. The turn that takes the third ball past the gutters leaves the neighbor more of the upper notes, which can raise his average by up to two semitones. A chime that would be heard more than two thirds of a turn after its crunch is left out, which takes about 330 ms of delay or more.

### Pauses and stalls

- **Proved:** Crunches that hadn't been judged yet aren't held against you. A ball that has turns to come is counted in again at its own pace, and one that you've asked for still starts.
- **Only tested:** Escape, the pause button and hiding the tab pause the game. So does leaving the window, from when you ask for a ball until it stops rolling. A held key pauses once. The sound fades out and comes back, the rest of the interrupted turn is silent, and a press in it doesn't scuff.
- **Only tested:** Space carries on from any pause, and from a half-built snowman's screen, wherever the focus is, except that it presses Start over or Warm up.
- **Limit:** A crunch that's forgiven still counts as a turn, so you can pause your way through a whole ball.

### Lost sound

- **Proved:** The game counts running sound as lost in just two cases. One is that the device says that it has stopped. The other is that what you should be hearing is more than the snow's leeway past all the sound that the device has made, which in its first 120 ms is taken for a slow start. Sound that's yet to start is never lost, and lost sound stays lost even if it comes back. While there's sound, you can't be too late for a crunch that the device has yet to make.
- **Only tested:** A stop pauses the game within a second, in a count, in a roll, between balls or in the lullaby, and costs no fumble. It stays paused until you carry on. If you do so before the sound is back, nothing rolls, no press is judged, and each press asks the device again. A browser with no Web Audio can be played by eye.
- **Limit:** An unannounced gap that's shorter than the snow's leeway plus the delay goes unnoticed. It puts the beat back by that much, which may cost a fumble.

### Stray taps

A card is *unasked* if lost sound, a hidden tab or another window brought it up. It may be the pause, or the title card that a warm-up began at.

- **Only tested:** An unasked card is dimmed, and ignores taps and clicks anywhere in the window until it has been in sight for two seconds with none. That's tried with a finger and a mouse, and on a page that's held up. **Carry on** and the keys work at once, as everything does on a card that you asked for.
- **Only tested:** The lullaby's controls are dimmed too, and take no tap or click that begins in their first two seconds, even as they slide in. They're at rest by then, and tapping doesn't put that off. Between balls, the only controls are the pause button and Roll it again beside it, clear of the snowmen.

### Rolling a ball again

**Roll it again** says that it takes the last ball off, and **R** alone does the same, with Caps Lock on or off. Enter always works the button, and Space does only in the lullaby. The new ball has as much snow as the old one had, and your present volume. It stays even if it's smaller, and can be rolled again as often as you like.

- **Proved:** Once a game is under way, it's allowed just when there's a ball to take off, and you're hearing the lullaby, or a wait in which you haven't asked for a ball. So asking again straight away is refused.
- **Proved:** Just the newest ball comes off each snowman. What's left is the same snowman as before that ball went on, and the game starts afresh from there, remembering only how you were doing. The next tick plans the first pat of a ball with no turns and no fumbles, with a knock if he was helping.
- **Only tested:** The button and R go by that, and work on a half-built snowman's screen too. There's no button, and R does nothing, in a pause, in a warm-up, or before a link's finished snowmen sing. A held key, a double click or R with another key, even Shift, costs no extra ball.
- **Only tested:** The old pair stop humming, and the new ball has your present headphone delay. It looks and sings as if it were the first try. Once new heads are on, the lullaby starts from the top, with both halves.
- **Limit:** R needs a Latin keyboard layout.

### Links and the history

An address has `?snowman=` and the turns of five balls, or `?unfinished=` and fewer. It ends in `&snow=powder` or `&snow=wet`, and is in Packed without that or with `&snow=packed`. An unknown snow makes it a bad link, which brings the title card as the plain address does. A snow with no snowman is ignored.

- **Only tested:** Each ball goes in the address as it lands, and is dropped as soon as it's taken off. At every height, the address brings back those balls in their snow. A half-built snowman's screen says how many balls are left, and offers **Carry on**, **Roll it again**, **Start over** and the choice of snow.
- **Only tested:** Back undoes each Roll it again, Start over or **Build another**, one at a time, and Forward returns.
- **Limits:** The address and the history are all that keep a snowman, and Back goes only as far as the browser remembers. A reload while a ball is rolling or being lifted loses that ball, which is rolled afresh.

### The warm-up

**Warm up** is on the title card and in the pause, and nowhere else. You listen to four of the neighbor's knocks, and press along with twelve. A stall can't move them, so it doesn't call the warm-up off.

- **Proved:** Its only sounds are sixteen knocks, 800 ms apart. A press belongs to a knock from 250 ms before it to just under 550 ms after, and each of the last twelve gives a lateness just when it has exactly one press. His answer is never due until two seconds after the last knock, and a page that was held up first waits three ticks for the presses that were made meanwhile.
- **Proved:** The headphone delay that he offers is the middle lateness (the lower of two), rounded to the nearest 10 ms with halves going up, and kept within 0 to 400. He suggests Wet if nine latenesses are within 30 ms of it, or else Packed for 60 ms, or else Powder for 150 ms. Otherwise he couldn't tell, and offers neither. So at least nine of those presses would be hits with what he offers.
- **Only tested:** A press is timed by when you made it and by the browser's delays, but not your headphone setting. The page shows each press, the knocks that are left, and his answer. That has the focus on **Use these**, but a leftover press or a held key doesn't accept it.
- **Only tested:** A warm-up never costs or earns a turn, a hit or a fumble, and only Use these changes a setting. The cross in the corner calls it off, as does anything that would pause a roll, and the knocks stop. Once his answer is showing, that's the same as **Not now**. You're then back at the title card or the pause that you came from. Back calls it off too.

### The window

- **Only tested:** In a tall window, such as a phone's, your lane comes toward you as the game starts, to about twice the size at 390 by 800. The neighbor and both snowmen stay in view behind it, and you go back to the fence for the lullaby. The controls fit a phone, and no card or speech covers the snowmen that an address brings, on a desk or a phone.
- **Limits:** The title card needs a window about 330 px high. At 320 by 568, the snow's name covers part of your snowman's hat in the lullaby.

## The code

The page is in site/src, and its styles are in site/style.css and site/styles.

| Where | What it does |
|-|-|
| rules/ | Has the game and the music, with no vars or views. Start at beat.stet, and then game.stet. |
| rules/judge.stet | Tells a crunch's story. form.stet counts the fumbles, and report.stet calls one late or missed. |
| rules/game_ticks.stet, rules/judge_specs.stet | Have the proofs about a tick, and the words that the judge's claims use. |
| rules/busy_page.stet | Has the timer's tick, and the wait for a busy page's presses. |
| audio/ | Scores each beat, works out its samples, and plays them. |
| picture/ | Draws the beat that's being heard, in SVG. |
| session.stet | Keeps the game and the address, and moves between the screens in screen.stet. |
| warm_up.stet | Runs a warm-up, by the rules in rules/drill.stet and rules/offer.stet. |
| listener.stet | Keeps the game or a warm-up in step with the speaker. |
| input.stet | Says what the keys and the taps on the yards do on each screen. |
| shield.stet | Keeps stray taps off controls that have just come up. |
| app.stet | Is the page, which the other views are drawn in. |

Each .tests file in site/src has the page tests of one subject, and they share player.tests and fake_speaker.tests. Each script in test/ runs one subject from test/checks on the built page, with the clock, the speaker and the player in test/rig.

The page uses Stet's look, dialog, toasts and icons. It leaves out widgets/shortcuts, since Space is timed by each event's stamp, and Escape and R need no palette, and widgets/tooltips, since its only icons are a pause sign and a cross. The snows are plain radio buttons, so that all three show at once and Space is left free.
