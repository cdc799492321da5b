# Wax and Dye Sequence

This page is a guide for a batik workshop. You choose a color for each region of a motif and enter
your dyes. It works out which regions to wax before each dye bath, shows how the cloth should look
at every stage, and offers a revised sequence if you miss a waxing or run short of dye.

It runs in the browser, with no server, and saves your work there. It's written in Stet, whose pages
are experimental, and it has been tried only in Chromium.

## Running it

You need Stet and Node 22.15 or later, and the tests need Chromium too.

    stet run --watch                  # serves the page, and prints its address
    stet prove --thorough             # proves the claims
    stet test --thorough --scripts    # runs the tests
    stet release                      # writes the site to site/dist

## Dyeing a cloth

With nothing saved, the page opens on Sankofa, with four dyes on the shelf and 700 g of cloth.

1. **Design** says that every color is on target, in 5 baths, 5 waxings and 2 boil-outs. Leave it as
   it is, and press **See the sequence**.
2. **Sequence** has a picture of each stage, which you can print. The cloth is dried after each bath
   and boil-out, and each bath has 14.0 liters of water.

   | Steps | First wax these | Then |
   |-|-|-|
   | 1–3 | Ground, Border, Egg and dots | Dip in 21.0 g of Gold. |
   | 4–6 | Sun, Leaves | Dip in 10.5 g of Camwood red. |
   | 7–11 | Rays | Dip in 10.5 g of Camwood red, and boil out. |
   | 12–14 | Sun, Rays, Feathers, Egg and dots | Dip in 15.8 g of Turquoise. |
   | 15–19 | Border, Leaves | Dip in 15.8 g of Indigo, and boil out. |

3. Press **Start dyeing** to put the cloth on the bench, where **Workshop** leads you through it.
   Press **Done** four times. You're now at step 5 of 19, the first red bath.
4. Suppose that you now see that the sun has no wax on it. Press **I missed a region**, and tick
   **Sun in step 4**. The page says that no harm has been done so far, and shows two finished
   cloths. If you carry on, Sun turns red and is off target. If you revise, every color is on
   target.
5. Press **Use the revised sequence**. You're at step 5 of 20, which is to wax Sun, and the red bath
   comes next. Press **Done** until the cloth is finished.

For a cloth of your own, choose or draw a motif, give each region a target color, and enter your
dyes. A color that they can't reach is flagged at once, with ways to mend it. Amounts go under
**Weights and jars**. If a jar runs short in Workshop, press **Replan with what I have**.

## What is proved, and what is only tested

The spec's three rules are proved.

1. **A waxed region never changes color in a bath,** however many baths follow before a boil-out.
2. **Only a boil-out removes wax, and it removes all of it.**
3. **A color that the baths can't approach is flagged before any cloth is dyed.** A sequence flags
   exactly the design's targets that it leaves outside the tolerance, on that design's cloth. No
   cloth is started or revised to miss a target that isn't listed as accepted. You can dye a flagged
   color once you've seen what you'll get, but that you're asked is only tested.

The other rules follow, by subject. A proof covers every input on which the code returns, but only
what the page works out. All that it draws, says and saves is only tested, and so is that it doesn't
panic. No proof says that a color is reached, so a sequence that dyed nothing, and flagged what it
missed, would keep them all.

### Colors and sequences

These are proved.

- A bath adds its dye to every bare region, and no step takes dye out.
- No sequence waxes or dips wet cloth, or waxes a region that isn't there, and each ends dry and
  free of wax. That includes a revision, and carrying on after a miss.
- A design's sequence calls only for dyes that are on the shelf, in their present colors.
- **Accept the dyed color** makes the color shown that region's target, meets it and takes no other
  off target. That relies on a color's having no ΔE from itself, which is only tested.
- Adding a dye does no harm, even with short jars. It puts no color off target, and adds no work
  unless a color comes nearer. Two boil-outs count as three baths, and waxings aren't counted.
  Recoloring or removing a dye can do harm. That adding one leaves a kept sequence (below) as it was
  is only tested.

These are only tested.

- A bath multiplies the cloth's red, green and blue by the dye's, so blue over yellow is green. It's
  at ¼, ½, ¾ or full strength, and two halves equal a full one.
- Strict, Close and Loose allow a ΔE of 3, 6 and 12, by the CIE's formula of 1994, weighted by the
  two colors' mean chroma. Within that, a sequence trades fewer baths and boil-outs against nearer
  colors.
- The search meets every target that three baths can reach, from white, tinted, dyed, waxed or wet
  cloth. It's compared with trying every series of baths. It ends in good time, even on a full shelf
  of pale dyes or short jars.
- A sequence is short. It's compared with the shortest series of full baths, on each choice of the
  eight colors that three primary dyes make. The four motifs and twelve large designs are held to
  today's lengths.
- A target is called too light only if no dye meets it, which is compared with trying a grid of
  dyes.
- Accepting a color is one step to undo, and outlasts a reload. If the search would then miss a
  target that the sequence you saw meets, the motif keeps that sequence. The search starts from it,
  with today's dyes and amounts, so two designs with the same colors can differ. Removing a dye that
  it uses drops it.

### Misses and revisions

A miss is a whole region that was left out of a waxing. These are proved.

- Reporting or withdrawing a miss changes nothing in the past but the regions and waxings that you
  name, and both previews start from the cloth that this makes. A region is called stained exactly
  when the newly ticked misses have changed its color.
- Carrying on keeps the steps to come, apart from a waxing that you tick or untick. It adds a
  boil-out and a drying exactly when wax would be left.
- If carrying on fits the jars, the revision loses no target that carrying on meets. If not, there's
  always a revision, though it may lose colors.
- Whichever you choose, you get that preview's steps and finished cloth, and accept just its flagged
  regions. The misses on record in the finished steps are then just those that you left ticked, and
  Done and Back don't change them.

These are only tested.

- A started cloth keeps its weight, and each bath its grams. Changing the design changes nothing in
  its steps but the dyes' names.
- If you've already taken the step on the screen, tick the box that says so. If the wax did go on
  after all, untick the miss, which you can do while the cloth is on the bench. Replanning keeps the
  recorded misses.
- A revision is offered when one would help, and the targets that it loses are named first. After a
  miss, with the same shelf and enough dye, it newly flags only stained regions that no three baths
  can put right.
- A revision may use any dye that you have by then. Its new baths go by the cloth's weight and
  today's percentages, but one that only adds the missed wax keeps its grams.
- If you go back past a miss, it's still named at its waxing and listed in the dialog. A revision
  from there may forget it along with its waxing, and the dialog says so first.

### Dyes

These are proved.

- When you rename a dye, the new name is trimmed. It's refused, and the old one stays, exactly when
  it's blank, over 30 characters or another dye's in any capitals. That includes a removed dye that
  the bench calls for.
- A renamed dye is the same dye, with its color, place, percentage and jar, and its baths on the
  bench keep their color, grams and jar. Nothing else in the design changes.
- No change gives two dyes on the shelf one jar, or one name in any capitals. The example has none
  such, but a saved design isn't checked as it's read.
- A suggested dye never takes over baths, even those of a dye whose adding was undone. A dye that
  you add yourself does so only under the name of their removed dye.
- A bath's dye is found to be removed or recolored exactly when the shelf no longer has it in that
  color, under any name.

These are only tested. Each bath's name, jar and warning are compared with a model, through any
series of edits, Undo and Redo.

- To rename a dye, press its name or Tab to it. Enter or leaving the field keeps what you typed, as
  one step to undo, and Escape drops it. The sequence and the revisions keep their steps, the bench
  shows the new name, and the old one is free for a different dye.
- A new dye starts at 3.0%, with a blank jar. The name that you type for it is trimmed, held to 30
  characters, and refused if it's blank or on the shelf. A suggested dye gets a name that neither
  the shelf nor the bench uses.
- The bench calls for a dye if any of its baths does, done or not. If that dye is removed or
  recolored, its baths say so at their steps, on the printed sheet and in each preview. Undoing its
  adding counts as removing it. The pictures assume the dye as it was, Done still works, and a
  revision may repeat those baths.
- To put a removed dye back, with those starting values, add one under the name that the steps show
  for it, or that it had when you removed it, in any capitals.

### Amounts and jars

The usual sequence is the one that plenty of every dye would give. These are proved.

- A bath in a design's sequence takes the cloth's weight × its dye's percentage × its strength,
  rounded up to 0.1 g, in 20 liters of water per kilogram, rounded up to 0.1 liter.
- No sequence or revision calls for more of a dye than its jar holds when it's offered. A dye is
  found to be short exactly when its baths need more.
- A design gets the usual sequence if its jars are blank. It also does whenever that fits them,
  unless adding a dye would then have done harm.
- Finishing a bath takes its grams from its jar, or all that's there, and going back returns just
  what it took. A jar never holds less than zero, and a blank one stays blank.
- An earlier amount in a jar, as Undo brings back, changes by just what baths have taken or returned
  since. So the order of Undo and Back doesn't matter.

These are only tested, as is adding up a dye's baths.

- A weight is 1 to 50,000 whole grams. A percentage is 0.1 to 20.0, and a jar is 0 to 100,000 g,
  both in tenths, or a jar is blank for plenty. Anything else is refused, and the old value stays.
  The weight and the percentages change neither a bath's color nor the usual sequence's steps.
- With short jars, the page plans within them, flags what that misses, and says how much more of
  each dye the usual sequence needs. It may take more baths and boil-outs to save a color or bring a
  flagged one nearer, and a color may keep what it can of its usual baths.
- If every color could be met in three baths, with a gram to spare in each jar that it uses, no plan
  or revision flags any. A lone color, or up to six shades of one dye, is met to the last tenth of a
  gram. Those are compared with trying every series of baths, for 700 g at 3%. At other weights and
  percentages too, splitting a dye's baths wastes under half a gram.
- Each bath is counted once, through Done, Back, "Take it back", a revision, a reload or being
  ticked as taken. A blank jar or a removed dye gives nothing, even if Undo later brings the jar
  back.
- Clearing the bench, starting another cloth, Undo and Redo neither return dye nor take it. If Undo
  brings back less than baths have taken since, the jar shows 0.0, and Back makes up that difference
  first, unless you've entered a new amount.

### Drawing and saving

A saved cloth is checked each time that it's read. It's reported as unreadable if it would miss a
target that wasn't accepted, wax or dip wet cloth, wax a region that isn't there, or end wet or
waxed, or if it records a miss that doesn't fit its waxing. The rest is only tested.

- Saving a drawing drops any region but the ground that shows nowhere, and the dialog names it
  first. A saved motif is left as it is until you redraw it. A region shows if it's on top at the
  middle of one of 400 by 400 squares. That may overlook a speck or a hairline under half a Fine
  line wide, or 5 mm on a meter of cloth, but never an uncovered Fine dot. It's compared with a slow
  model that traces the picture's paths.
- The page asks before it drops an unsaved drawing or an unfinished cloth, but a crash or a flat
  battery loses an unsaved drawing.
- The design and the cloth outlast a crash, and come back a moment after the page opens.
  test/crash.mjs kills a real browser five seconds after a save. A power cut hasn't been tried.
- Work from an earlier version of the page still opens. A design moves to the safer storage with
  your first change, and that version can't see it afterward. A cloth that was started without
  amounts has none, and ignores the jars. A miss that was saved without a record can't be withdrawn.

## Limits

- The mixing model hasn't been compared with real cloth, and knows nothing of crackle, fading or
  bleach. Try a scrap first.
- There's one cloth at a time, up to ten dyes, and up to eight regions in a drawing.
- A sequence may not be the shortest. It may depend on the order of the shelf, since dyes are taken
  up in that order, and each changes the sequence only if it improves it.
- At most three baths are added for one color's sake, except to keep a color that the dyes before, a
  kept sequence or the one being revised already meet. So a black ground on Adinkrahene is flagged
  at Strict, though four baths would meet it. Such a color is met only by sharing other regions'
  baths. It may be flagged though a stricter match or another region meets it, or when you change
  another target or remove an unused dye.
- Regions with one target may be dyed differently, each within the tolerance.
- A later change to the design, such as less dye in a jar, can flag an accepted color like any
  other.
- Sharing a bath can mean splitting it, and each part is rounded up. So if even one color has under
  a gram to spare, or can't be met, a region may use up a jar and leave nothing to split with. That
  can flag any color that needs that dye, and a little more in the jar may flag one that less would
  meet.
- No dye is set aside for the cloth on the bench, so Design plans with all that's in the jars.
  Workshop names a shortage on the screen, but not on its printed sheet.
- Undo and Redo are never refused, so they can bring back a dye with the name of a removed one that
  the bench calls for. The two stay different dyes, and the removed one's baths say so.
- Names that only look alike, as with a doubled space, count as different. A pasted name is cut to
  30 characters before it's trimmed, so a space in front can cost it its last letter.
- A drawing holds about 45 lines from the middle to the edge, with the starting brush and repeat. A
  full one takes no more strokes, even to paint something out. A ground that's wholly covered is
  still dyed, which can cost baths that color nothing.
- Drawing needs a mouse, a pen or a finger. Everything else works from the keyboard.

## The code

It's all in site/src, with its tests filed by subject beside it. rules/ has the cloth, the jars, the
revisions and the search, which starts at ration.stet. design.stet has the design, with its dyes in
shelf.stet and its kept sequences in kept_sequence.stet. The claims are in those places. state/ has
what's saved, art/ has the motifs, and views/ has the screens.

The page uses Stet's look, icons, tabs, dialogs, toasts, tooltips, shortcuts, data table, zoomable
picture and undo. It leaves out menus, since each choice has few enough options to show them all.
The dye totals are a list and not a data table, so that they wrap into columns on paper.
