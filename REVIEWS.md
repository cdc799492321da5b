# Reviews

Bugs 1 to 4 and 7 below have been fixed. The owner has answered the questions: a bath's step now
warns of a changed dye, a rename to a removed dye's name is refused while the bench calls for it, and
accepting a color flags no other. The rest, with bugs 5 and 6, are among README.md's limits.

## 2027-01-08, at 6e63b87

Three bugs, each seen in Chromium. None breaks the spec's three rules.

**What I tried.** In the page: renaming together with removing, putting back, Undo and a cloth on the
bench; odd names; jars through Done, Back and Undo; double clicks; full storage; the largest amounts,
at 320 pixels wide and in print; and 450 random presses. Outside the page, on the same rules: about
12,000 generated designs of up to ten dyes, most with short jars, each taken through four rounds of
misses, withdrawals and replanning. Their flags were compared with trying every three baths. None
panicked, no revision overdrew a jar, and no search took over 0.4 s in a native build. I read the
drawing code, but didn't try it.

### Bugs

Each starts from the example, with nothing saved.

**1. A cloth on the bench calls for the wrong dye, with no warning.**

1. Set Border to #8a2be2, press its "Add a dye", and rename "Border dye" to "Violet".
2. Start dyeing, and finish 12 steps. Step 13 reads "Dip in Violet at full strength".
3. In Design, press Undo twice, set Border to #39e600, and press its "Add a dye".
4. Rename this green "Border dye" to "Lime", and put 100 g in its jar.

- Right: step 13 still calls for Violet, and takes nothing from Lime. README.md says that a renamed
  dye's old name is free, and that "a dye that takes it has no part in that cloth's baths".
- Seen: "Mix a cold bath with 21.0 g of Lime", beside a violet picture and "Every color is on
  target". Done leaves Lime with 79.0 g. Following the step would dye the border green for good.
- Nor can Violet be put back. After the two Undos, add "Violet" in its own #8d2df8, with 5 g. README.md
  says that this puts it back, so step 13 should be 16.0 g short. No shortage is named, Done leaves
  5.0 g, and the previews say "Violet has been removed".

**2. More dye in a jar can lose a color, and the page says that there isn't enough.**

Choose Hibiscus, at Close. Put 20 g in Gold's jar, 0 in Indigo's and 21 in Turquoise's.

- Right: every color is on target. With only 16 g of Turquoise, the page itself meets them all, using
  15.8 g each of Gold and Turquoise, so these jars have 4.2 g and 5.2 g to spare. README.md promises
  every target that three baths could meet with a gram to spare. Its limit on rounding is for a jar
  that's within a few tenths of a gram of enough.
- Seen: "Off target: Heart", "There isn't enough dye in your jars for this", and a sequence that
  empties the Turquoise. Heart is lost with 31.5 g too, and met with 16, 20.9 and 21.1.
- A revision does the same. Start Hibiscus with blank jars, enter those three, and press "Replan with
  what I have". It loses Heart with 21 g of Turquoise, and nothing with 20 g.

**3. Undo and then Back put dye in a jar that it never had.**

Start dyeing, and finish step 1. Enter 5 in Gold's jar, and then 50. Finish step 2, which leaves
29.0 g. Press Undo in Design, and then Back in Workshop.

- Right: 5.0 g, and step 2 is 16.0 g short. The entry of 50 is undone and no bath stands finished.
  That's what the page gives if Back comes before Undo.
- Seen: 21.0 g, and no shortage is named.

### For the owner to decide

I saw each of these. They follow README.md, but could hurt.

- **Should a bath's own step warn that its dye has been removed or recolored?** Only the previews of a
  revision do. Start the example, recolor Gold to #101010 and rename it "Black": step 2 says "Dip in
  Black", and shows gold. Bug 1's wrong step also comes without Undo, if a suggested "Border dye" is
  removed and another is suggested, since that counts as putting the first one back.
- **Should renaming a dye to a removed one's name put that one back, or be refused?** Start the
  example, remove Gold, add "Glod" with 5 g, and correct it to "Gold". The step calls for 21.0 g of
  Gold, names no shortage, and takes nothing. If Indigo is renamed "Gold" instead, steps 2 and 16 both
  call for Gold, and mean different dyes.
- **Should names that look the same be refused?** Gold can be renamed to "Camwood red" with two spaces
  between the words. The shelf and the steps then show two dyes called "Camwood red". A name that's
  only a zero-width space is accepted too.
- **Should a pasted name be trimmed before it's cut to 30 characters?** "Kumasi market deep camwood
  red", pasted with a space in front, is saved without its last letter.
- **Should "Accept the dyed color" be able to flag another region?** With 34 g of Gold, 10 of Camwood
  red and 26 of Indigo, Rays and Feathers are flagged. Accepting Rays flags Bird, which was on target.

## 2027-01-08, at 18c656d

Four more bugs, each seen in Chromium. None breaks the spec's three rules. The code is as it was for
the review above, so its bugs and questions still stand, and the numbers here go on from them.

**What I tried.** In the page: drawing by mouse and finger, off the edge and up to the limit on
detail; painting over, redrawing and removing; twenty drawings at that limit, and full storage; two
tabs that change one motif; Escape and Ctrl+Z in dialogs; a held Enter on Done; double clicks as a
dialog closes; and killing the browser. Outside the page, on the same rules: over 40,000 generated
designs, checking that a looser match, each remedy and buying the named shortage do what they say,
and that equal targets fare alike. None panicked. I also searched for the slowest design, which took
0.7 s in the page. With the largest drawings, a press took up to 6 s, without a GPU.

### Bugs

Each starts from the example, with nothing saved.

**4. A crash loses a motif that has been saved, and says nothing.**

Choose Hibiscus, and wait ten seconds. Press "Draw one", draw a line, and press "Save motif". Wait 30
seconds, kill the browser's processes with SIGKILL, and open the page again in the same profile.

- Right: the motif is there. README.md says that a drawing is kept once you save it, and that a crash
  or a flat battery "before then" loses it.
- Seen: it's gone, with no message. It was also lost after 2, 15 and 40 seconds, and kept after 70.
  Closing the browser in the usual way keeps it.
- A jar goes the same way. After the ten seconds, choose Sankofa, put 30 g in Gold's jar, start, and
  finish two steps, which leaves 9.0 g. Kill the browser 20 seconds later. The cloth comes back at
  step 3, but the jar is blank, which means plenty.

**5. A looser match flags a color that a stricter one meets.**

Choose Adinkrahene, and recolor Indigo to #84a0d7. Press Strict, and then Close.

- Right: every color is on target at Close. Strict meets them all in five baths, with Ground at
  ΔE 2.4, and the page says under those buttons that "A looser match flags fewer colors".
- Seen: "Off target: Ground", at ΔE 11.4, also in five baths. The page says that the dyes don't come
  close in three, and offers a dull purple for her navy, or a new dye. Nothing points to Strict.

**6. Of two regions with the same target, one is met and the other is flagged.**

Press Strict, and set both Ground and Bird to #000000.

- Right: every color is on target. Ground needs only to be left unwaxed, as Bird is, which adds no
  bath. README.md's limit on a color that takes over three baths is that it has to share other
  regions' baths, and this one can.
- Seen: Bird is met at ΔE 0.7. Ground is waxed for three of Bird's six baths, and is flagged at 3.1,
  with "Your dyes don't come close to this in 3 baths".
- It's the same with Ground and Sun at #330000, which end at 4.2 and 1.0.

**7. "Accept the dyed color" can leave that same region flagged.**

Press Strict, set Ground to #5c3b0e, and put 5 g in Gold's jar. Press "Accept the dyed color" for
Bird, which is to be dyed #111217.

- Right: Bird is on target, since she took the very color that the sequence gave it. README.md warns
  only that accepting one color can flag another.
- Seen: Bird's target becomes #111217, but it's now dyed #1b1418, and is still flagged, at ΔE 4.1. A
  second press clears the flag, by moving the target again.

### For the owner to decide

I saw each of these. README.md doesn't rule them out, but they could hurt.

- **Should a ground that's wholly painted over still be dyed?** README.md says that it always stays.
  Cover it all in Region 2, and draw a line in Region 1. Step 6 waxes the whole cloth, step 7 dips it
  in 21.0 g of Indigo that colors nothing, and it's boiled out again. That's five of the ten steps,
  and nothing says that the ground is hidden.
- **Should regions with the same target be dyed alike?** At Close, set Ground and Border to #111111.
  Each is on target, but they're ΔE 9.0 apart, so the border's teeth show in "As dyed".
- **Should Workshop's printed sheet name a shortage?** Start, finish step 1, and put 0 in Gold's jar.
  The screen says that Gold is 21.0 g short, and the sheet says only "Every color is on target". So
  does the screen, once Done is pressed for that bath with the jar still empty.
- **Is there room for enough detail in a drawing?** With the starting brush and repeat, it's full
  after 45 lines from the middle to the edge. The page says so, and then takes no more strokes, even
  to paint something out. README.md's limits don't mention it.
