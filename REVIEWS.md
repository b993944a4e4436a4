# Reviews

## 2027-01-08, at 5abc913

Three bugs, none of which loses a dance. No proved rule was seen to fail.

### What was tried

In Chromium, by mouse, keys and touch:

- 450 random actions, checking the save after each, and each walk, reload and dance set aside.
- All in and All out on a bare pole, the opening plait, a planned dance and the 39th row.
- Two tabs in turn, at once and with one hidden. Full storage, and letting go outside the window.
- Odd numbers of rows, and all 16 cards of a 39-row plan against its crossings.
- 20 window sizes, from 320 to 1920 px wide. No control was covered, and no call was split.
- Solos of 45,000 beats. They open in about 3 s, and a walk takes under 2 s.

On the rules alone, with walks put in at random: 1,500 dances of three solos led back, all 40 figures to the last row and back, and 600 dances of rings and a solo led back. All came out right.

### Bugs

**1. After All in, a dancer who's led a meter outside the others goes under them all.**

- Input: begin a new dance with 12 dancers, and choose One dancer. Drag Poppy in to 2.50 m, counterclockwise past all eleven at that distance, and back the same way. The pole is bare again. Press All in, so that everyone is at 1.50 m. Drag Poppy out to 2.50 m, and counterclockwise past all eleven.
- Right answer: 11 crossings with Poppy on top, from "Row 1 Poppy over Iris". That's what the same drag gives without the earlier lap. README.md says that she passes on whichever side she's on unless she's coming back along her path out. Here she's setting off, with nothing to undo, and the ticket says that leading goes on as usual after a walk.
- It did: all 11 have Poppy underneath, from "Row 1 Iris over Poppy". She leaves the pointer and ducks in to 1.00 m to pass. A reload after All in makes no difference. One such pass of Iris alone shows it too.

**2. An arrow key and then its opposite can add or remove a whole row.**

- Input: on a first visit, with Two rings, slide to beat 169, which has 54 crossings in 9 rows. Focus the green, and press Right and then Left.
- Right answer: 54 crossings in 9 rows, with 5.11 m of each ribbon. README.md says that the opposite keys leave the plait and the ribbons as they were.
- It did: beat 168, with 48 crossings in 8 rows and 5.22 m. Likewise from beat 9, Left and then Right turn a bare pole into 6 crossings. It happens once for each of the opening plait's rows, at beats 9, 29, 49 and so on.

**3. A Hoops dance that begins with one dancer's step can reopen with Grand chain chosen.**

- Input: begin a new dance with 12 dancers, and choose Hoops. On the green, press Up once and Right 60 times. Press Unwind, wait for the bare pole, and reload.
- Right answer: Hoops is chosen. README.md says that a saved dance opens with its own figure, and Hoops is its only one. It does so with All in in place of Up.
- It did: Grand chain is chosen. Sliding to beat 20 and pressing Dance then weaves a grand chain in place of the Hoops, which is set aside.

### For the owner to decide

README.md gives each of these as a limit. Each was seen, and could hurt a user.

- **A closing All in and All out are easily lost for good.** Dance the plan, press All in and All out, slide to the start and press Dance. The rings run on over both walks, and nothing is set aside. The same happens if the rings are dragged back 4° from the end and let go, and Dance is pressed.
- **An opening walk stands in the way of leading the rest.** Record All in, All out and some rings, and Unwind. One press of Right, with Two rings, replaces the whole dance, which is set aside. Dance the plan drops a dance of walks alone, and doesn't set it aside.
- **A walk changes how a plan carries on.** Dance Grand chain 3, Hoops 2, and lead the rings on with the keys. Poppy is over in row 6, and under in 7 to 9. With All in first, she's under in row 6, and over in 7 to 9.
- **After a walk, the opposite keys can twist a solo.** With One dancer on a bare pole, press Down 3 times, Right 15 times, All in, and Left 15 times. That leaves 2 crossings.
- **All out stops short of the ticket's 4.20 m** from the fifth row on, and the page doesn't say so at the time. On the opening plait it stops at 3.87 m. SPEC.md's rule on ribbons requires that.
- **A reload forgets the dances that are set aside.** One press of All in from the middle of a dance, and then a reload, loses the rest of it.

## 2027-01-08, second review, at 520204e

Three more bugs, none of which loses a dance. No proved rule was seen to fail. The code is the same as at the first review, whose findings weren't tried again.

### What was tried

The released page in Chromium, by mouse, keys and emulated touch, where the first review didn't look:

- Leading one dancer after All out, and which dancer or ribbon a press takes.
- The notes that are played and how loud they come out, on a desktop and a phone. They were measured, and not listened to.
- The plan's fields: odd numbers, a number that's still being typed when something else is pressed, and moving a part while another tab removes some.
- A 39-row plan printed to PDF from dark mode, with the sheet scrolled. The three pages that were looked at are dark on white, with whole cards.
- Leaving a tab while it's dancing, by a link or by freezing it, and coming back after another tab has saved. The newer dance was kept.
- Blocked storage, and seven damaged saves. The page opened each time, and said when it couldn't read or save.
- A 39-part plan with 16 dancers, replayed and unwound four times. It drew 42 frames a second or more, and its memory didn't grow.

### Bugs

**1. After All out on the opening plait, a dancer who's led round the outside goes under everyone.**

- Input: on a first visit, choose One dancer, press All out, and wait for them to stop. Take Poppy, move the pointer out to 4.50 m, which is well outside everyone, and go counterclockwise past all eleven.
- Right answer: Poppy is on top, from "Row 10 Poppy over Sky". The same drag without All out has her on top in all 11 crossings. The ticket says that leading goes on as usual after a walk, and README.md that dancers step aside so that one can pass on the side that she asks for. This takes its "inside if it's dead even" to be for a dancer who's led straight at another, and not for a pointer that's 63 cm outside her.
- It did: all 11 have Poppy underneath, from "Row 10 Sky over Poppy". The keys are no way round it. Each of the twelve dancers, after four presses of Down, went under the next one that she passed.

**2. On a phone, the bells of the first drag are saved up, and then all sound at once.**

- Input: open a first visit on a touch screen, and tap nothing. With Two rings, drag Poppy two laps counterclockwise, and lift the finger. Wait a few seconds, and drag her on through one more row.
- Right answer: one bell for that row, which peaks at 0.05 of full volume. That's what happens if a button is tapped first. The browser allows no sound during the first drag, so its bells should be left out.
- It did: 25 bells at the same instant, which peak at 0.88, some 18 times as high. If the first drag unweaves the opening plait instead, as the page suggests, it's 9 bells and 0.40.

**3. A number of rows can be refused without a word.**

- Input: press Add a part, type 40 as its rows, and go straight on to press Add a part again.
- Right answer: the page says "A plan has at most 39 rows, so this part has room for 39." README.md says that a change that doesn't fit is refused with the reason.
- It did: the first part goes back to 6 rows, a second is added, and no reason is left on the page. By touch, the reason wasn't drawn for a single frame. It's lost too if a part is dragged by its handle straight after the typing.

### For the owner to decide

Each was seen, and could hurt a user. README.md gives the first four as limits or rules.

- **Only watching in one window can wipe out what's danced in another.** Press Unwind in one window. While it plays, begin a new dance in a second, dance a row of Hoops, and pause. Both end on the first window's bare pole, with no notice and nothing set aside.
- **Trying things out can push the real dance out of the line.** Slide the opening plait to its start. Press Left 6 times and Right 6 times, then the same the other way round, and so on for 11 tries. Bring back then has ten dances of 12 beats, and the opening plait is gone.
- **Rings that are let go across the pole weave on, where they should come back.** On a bare pole, drag Poppy straight across the pole, let go, and drag her straight back. That leaves 72 crossings. Without letting go, it leaves none.
- **No figure can be chosen while a planned dance plays.** Press Dance the plan with a part of Grand chain, and then Hoops and Add a part as it plays. The part that's added is Grand chain.
- **A press on one dancer can take her neighbor.** On the opening plait, press on Amber's skirt, just right of Sloe's head, and drag counterclockwise. Sloe is taken, so the rings unweave, and Amber goes the other way. With 16 dancers after All in on a bare pole, the middle of Rose's face takes Brook.
- **After a long solo, some loose ribbons seem to grow out of others.** Lead Poppy round inside everyone until her ribbon runs out. Ivy's and Ruby's ribbons are then drawn starting from the front of the sleeve, on top of other colors.
