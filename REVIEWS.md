# Reviews

## 2027-01-08, at 5abc913

Three bugs, none of which loses a dance. No proved rule was seen to fail.

### What was tried

In Chromium, by mouse, keys and touch:

- 450 random actions, checking the save after each, and each walk, reload and dance set aside.
- All in and All out on a bare pole, the opening plait, a planned dance and the 39th row.
- Two tabs in turn, at once and with one hidden. Full storage, and letting go outside the window.
- Odd numbers of rows, and all 16 cards of a 39-row plan against its crossings.
- 20 window sizes, from 320 to 1920 px wide. No control was covered, and no call was split.
- Solos of 45,000 beats. They open in about 3 s, and a walk takes under 2 s.

On the rules alone, with walks put in at random: 1,500 dances of three solos led back, all 40 figures to the last row and back, and 600 dances of rings and a solo led back. All came out right.

### Bugs

**1. After All in, a dancer who's led a meter outside the others goes under them all.**

- Input: begin a new dance with 12 dancers, and choose One dancer. Drag Poppy in to 2.50 m, counterclockwise past all eleven at that distance, and back the same way. The pole is bare again. Press All in, so that everyone is at 1.50 m. Drag Poppy out to 2.50 m, and counterclockwise past all eleven.
- Right answer: 11 crossings with Poppy on top, from "Row 1 Poppy over Iris". That's what the same drag gives without the earlier lap. README.md says that she passes on whichever side she's on unless she's coming back along her path out. Here she's setting off, with nothing to undo, and the ticket says that leading goes on as usual after a walk.
- It did: all 11 have Poppy underneath, from "Row 1 Iris over Poppy". She leaves the pointer and ducks in to 1.00 m to pass. A reload after All in makes no difference. One such pass of Iris alone shows it too.

**2. An arrow key and then its opposite can add or remove a whole row.**

- Input: on a first visit, with Two rings, slide to beat 169, which has 54 crossings in 9 rows. Focus the green, and press Right and then Left.
- Right answer: 54 crossings in 9 rows, with 5.11 m of each ribbon. README.md says that the opposite keys leave the plait and the ribbons as they were.
- It did: beat 168, with 48 crossings in 8 rows and 5.22 m. Likewise from beat 9, Left and then Right turn a bare pole into 6 crossings. It happens once for each of the opening plait's rows, at beats 9, 29, 49 and so on.

**3. A Hoops dance that begins with one dancer's step can reopen with Grand chain chosen.**

- Input: begin a new dance with 12 dancers, and choose Hoops. On the green, press Up once and Right 60 times. Press Unwind, wait for the bare pole, and reload.
- Right answer: Hoops is chosen. README.md says that a saved dance opens with its own figure, and Hoops is its only one. It does so with All in in place of Up.
- It did: Grand chain is chosen. Sliding to beat 20 and pressing Dance then weaves a grand chain in place of the Hoops, which is set aside.

### For the owner to decide

README.md gives each of these as a limit. Each was seen, and could hurt a user.

- **A closing All in and All out are easily lost for good.** Dance the plan, press All in and All out, slide to the start and press Dance. The rings run on over both walks, and nothing is set aside. The same happens if the rings are dragged back 4° from the end and let go, and Dance is pressed.
- **An opening walk stands in the way of leading the rest.** Record All in, All out and some rings, and Unwind. One press of Right, with Two rings, replaces the whole dance, which is set aside. Dance the plan drops a dance of walks alone, and doesn't set it aside.
- **A walk changes how a plan carries on.** Dance Grand chain 3, Hoops 2, and lead the rings on with the keys. Poppy is over in row 6, and under in 7 to 9. With All in first, she's under in row 6, and over in 7 to 9.
- **After a walk, the opposite keys can twist a solo.** With One dancer on a bare pole, press Down 3 times, Right 15 times, All in, and Left 15 times. That leaves 2 crossings.
- **All out stops short of the ticket's 4.20 m** from the fifth row on, and the page doesn't say so at the time. On the opening plait it stops at 3.87 m. SPEC.md's rule on ribbons requires that.
- **A reload forgets the dances that are set aside.** One press of All in from the middle of a dance, and then a reload, loses the rest of it.
