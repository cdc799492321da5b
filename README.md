# Wax and Dye Sequence

A guide for a batik workshop. It works out which regions of a motif to wax before each dye bath, and
shows how the cloth should look at every stage. It runs in the browser, with no server, and saves
your work there. It's written in Stet, whose pages are experimental, and it has been tried only in
Chromium.

## Using it

1. **Design.** Choose a motif or draw your own, give each region a target color, and enter your
   dyes. A color that they can't reach is flagged at once, with ways to mend it. To rename a dye,
   press its name or Tab to it. Enter or leaving the field keeps what you typed, and Escape drops
   it. Under **Weights and jars**, enter the cloth's weight, each dye's percentage and what's in
   each jar.
2. **Sequence.** See every waxing, bath and boil-out as a picture, with the dye that it all takes,
   and print the sheet if you like.
3. **Workshop.** Follow the steps one at a time. If some wax didn't go on, press **I missed a
   region** to compare carrying on with a revised sequence, and choose between them. If it did go
   on after all, untick it there. If a jar runs short, press **Replan with what I have**.

To run it, you need Stet and Node 22.15 or later. The page's tests need Chromium too.

    stet run --watch                  # serves the page, and prints its address
    stet prove --thorough             # proves the claims
    stet test --thorough --scripts    # runs the tests
    stet release                      # writes the site to site/dist

## How it decides

- **Mixing.** A bath multiplies the cloth's red, green and blue by the dye's, so blue over yellow is
  green. It's at ¼, ½, ¾ or full strength, and two halves equal a full one. The model hasn't been
  compared with real cloth, and knows nothing of crackle, fading or bleach. Try a scrap first.
- **Near enough.** Strict, Close and Loose allow a ΔE of 3, 6 and 12. That's the CIE's formula of
  1994, weighted by the mean chroma of the two colors.
- **The sequence** trades fewer baths and boil-outs against nearer colors, within that tolerance.
  It's short, but may not be the shortest.
- **Amounts.** A bath takes the cloth's weight × its dye's percentage × its strength, rounded up to
  0.1 g, in 20 liters of water per kilogram, rounded up to 0.1 liter. None of that changes its
  color. A weight is 1 to 50,000 whole grams, a percentage 0.1 to 20.0, and a jar 0 to 100,000 g, or
  blank for plenty. The last two go in tenths. Anything else is refused, and the old value stays.
- **Short jars.** The usual sequence is the one that plenty of every dye would give. It's kept if it
  fits the jars, unless adding a dye would then have done harm. Otherwise the page plans within the
  jars, flags what that misses, and says how much more of each dye the usual sequence needs. It may
  take more baths and boil-outs to save a color, or to bring a flagged one nearer.
- **A started cloth** keeps its weight, and each bath its grams. One that was started before the
  page gave amounts has none, and ignores the jars.
- **A dye's name** has at most 30 characters, and the spaces at its ends are trimmed. A blank one is
  refused, and so is another dye's, whatever its capitals. Nor can a dye be renamed to a removed one
  that any bath of the cloth on the bench calls for, done or not. The old name then stays.
- **A renamed dye** is the same dye, with its color, place, percentage and jar. A rename is one step
  to undo. A cloth on the bench calls for the dye by its new name, and goes on using its jar. The
  old name is free, and a dye that takes it has no part in that cloth's baths.
- **Finishing a bath** takes its grams from its dye's jar, or all that's there. A blank jar
  or a removed dye gives nothing. Back and "Take it back" return just what was taken. Clearing the
  bench, starting another cloth, Undo and Redo neither return dye nor take it. So undoing an entry
  in a jar gives the amount before it, less what baths have taken since. If they took more, the jar
  shows 0.0, and Back makes up that difference first, unless you've entered a new amount. A bath that
  was finished while its jar was blank or removed stays uncounted, even if Undo brings the jar back.
- **A revision fits the jars** as they are now, and its new baths go by the cloth's weight and
  today's percentages. If carrying on fits too, the revision loses no target that carrying on meets.
  If not, there's always a revision, and the targets that it loses are named first. One that only
  adds the missed wax has no new baths, so it keeps their grams. Replanning keeps the recorded
  misses.
- **A flagged color** can still be dyed, once you've seen what you'll get and accepted it.
- **Accepting the dyed color** makes the color that you were shown that region's target, as one step
  to undo. If the search would then miss it, or any target that was met, the motif keeps the
  sequence that you saw. From then on the search starts from that one, with today's dyes and amounts,
  so the usual sequence can differ from that of a design with the same colors. Removing a dye that
  it uses drops it.
- **A miss** is a whole region that was left out of a waxing. Its revision may use any dye that you
  have by then. Apart from that and the dyes' names, changing the design doesn't affect a cloth that
  has been started. If you've already taken the step that's on the screen, tick the box that says so.
- **A dye that has been removed or recolored** may still be called for, since a revision may repeat
  the cloth's own baths as they were entered. Such a bath says so at its own step and on the printed
  sheet, and so does each preview. The pictures assume the dye as it was, and Done still works.
  Undoing the adding of a dye counts as removing it.
- **Putting a dye back.** Adding a dye under the name that the steps show for a removed one, or that
  it had when you removed it, puts that one back, with the starting values. Capitals don't matter.
  A suggested dye is always a new one, under a name that the bench doesn't use.
- **Withdrawing a miss** says that the wax did go on at that step. You can do it for as long as the
  cloth is on the bench, and Back never does it. Carrying on then keeps the steps that are left, and
  adds a boil-out and a drying if they'd leave wax on the cloth. A miss that was reported before the
  page could withdraw one isn't listed.
- **Going back past a miss** leaves it on record, named at its waxing and listed in the dialog. But
  a revision that's made from there replaces the steps to come, so it may forget that miss along with
  its waxing. The dialog says so first.
- **A region that shows nowhere** is dropped when you save a drawing, and the dialog names it first.
  The ground always stays. The cloth is ruled into 400 by 400 squares, and a region shows if it's on
  top at the middle of one. That may overlook a speck or a hairline that's under two squares wide,
  which is half the width of a Fine line, or 5 mm on a meter of cloth. A saved motif is left as it is
  until you redraw it.
- **Unfinished work.** The page asks before it drops an unsaved drawing or an unfinished cloth. A
  drawing is kept only once you save it, so a crash or a flat battery before then loses it.
- **Saved work** outlasts a crash: the whole design, and the cloth. It comes back a moment after the
  page opens. A design that an earlier page saved still opens, and moves to the safer storage with
  your first change. After that, an earlier page can't see it.

## Limits

- There's one cloth at a time, up to ten dyes, and up to eight regions in a drawing.
- At most three baths are added for any one color's sake, except to keep a color that the dyes
  before, a kept sequence or the one being revised already meet. So a black ground on Adinkrahene is
  flagged at Strict, though four baths would meet it. Such a color is met only if it can share other
  regions' baths, so changing another target, or removing a dye that the sequence doesn't use, can
  flag it.
- A color that takes over three baths may be flagged, though a stricter match or another region
  meets it.
- Regions with one target may be dyed differently, each within the tolerance.
- An accepted color stays on target while the design stays as it is. A later change, such as less
  dye in a jar, can flag it like any other.
- With short jars, a color may also keep what it can of its baths in the usual sequence.
- Sharing a bath can mean splitting it, and each part is rounded up. If each color could be met in
  three baths with a gram to spare in every jar that it uses, no plan or revision flags any. If even
  one has less to spare, or can't be met, then a region may use up a jar and leave nothing to split
  its bath with. That can flag any color that needs the same dye, even one with grams to spare, and
  a little more in the jar may then flag a color that less would meet.
- No dye is set aside for the cloth on the bench. Design plans with all that's in the jars now.
- Undo and Redo are never refused, so they can bring back a dye with the name of a removed one that
  the bench calls for. The two stay different dyes, and the removed one's baths say so.
- The sequence may depend on the order of the shelf. Dyes are taken up in that order, and each
  changes the sequence only if it improves it.
- A ground that's wholly covered is still dyed, which can cost baths that color nothing.
- A drawing has a limit on detail, which is about 45 lines from the middle to the edge with the
  starting brush and repeat. A full one takes no more strokes, even to paint something out.
- Names that only look alike, as with a doubled space, are allowed. A pasted name is cut to 30
  characters before it's trimmed, so a space in front can cost it its last letter.
- Workshop's printed sheet doesn't name a shortage. Only the screen does.
- Drawing needs a mouse, pen or finger. Everything else works from the keyboard.

## The rules that it keeps

These are proved, for every input on which the code returns. The claims are in site/src/rules and
site/src/design.stet. They're about what the page works out. That it shows you the answers, and that
each button does the right thing, is only tested. And none says that a color is reached: a sequence
that dyed nothing, and flagged what it missed, would keep them all.

**Wax and color**

- A waxed region never changes color in a bath, however many baths follow before a boil-out.
- Only a boil-out removes wax, and it removes all of it.
- A bath adds its dye to every bare region, and no step takes dye out.
- A sequence flags exactly the targets that its steps leave outside the tolerance. A design's
  sequence goes by that design's targets, cloth and tolerance.
- Accepting a dyed color makes it that region's target, puts that region on target and takes no other
  off. That relies on a color's having no ΔE from itself, which is only tested, as is the reload.
- A design's sequence calls only for dyes that are on the shelf, in their present colors.
- A cloth can't be started or revised so that it misses a target, unless that region is listed as
  accepted. That you're asked first is only tested.
- No sequence waxes or dips wet cloth, or waxes a region that the cloth doesn't have, and each ends
  dry and free of wax. That includes a revision, and carrying on after a miss.

**Misses**

- Reporting or withdrawing a miss changes nothing in the past but the regions and waxings that you
  name. Both previews start from the cloth that the corrected steps make.
- If carrying on fits the jars, the revision misses no target that carrying on would meet.
- Carrying on keeps the steps to come, apart from a waxing that you tick or untick. It adds a boil-out
  and a drying exactly when wax would be left.
- Whichever you choose, you get that preview's steps and finished cloth, and accept just the regions
  that it flagged.
- The misses that are then on record, in the steps that you've done, are just those that you left
  ticked. Done and Back don't change them.
- A region is called stained exactly when the newly ticked misses have changed its color.

**Dyes**

- Renaming a dye changes nothing in the design but that name. Every dye keeps its color, place,
  percentage and jar. That the sequence and the revisions keep their steps is only tested.
- A rename is refused exactly when the trimmed name is blank, over 30 characters or another dye's,
  on the shelf or removed from it and called for by the bench.
- A suggested dye has no part in the baths on the bench, or in those of any dye that the design has
  had, even before an Undo. A dye that you add yourself takes over baths only if it has the name of
  their removed dye.
- No two dyes on the shelf share a jar, or a name in any capitals. Names that only look alike, as with
  a doubled space, count as different. The rule holds for the example and through every change, but
  a saved design isn't checked for it as it's read.
- Adding a dye never puts a color of the design off target, even with short jars. Nor does it add
  work, unless some color comes nearer its target. Two boil-outs count as three baths, and waxings
  aren't counted. Recoloring or removing a dye can do either. If the motif has kept a sequence, that
  adding a dye leaves that one as it was is only tested.
- When a cloth on the bench takes a dye's new name, each bath keeps its color, grams and jar.
- A dye that the steps call for is found to be removed or recolored exactly when the shelf no longer
  has it in that color. A rename doesn't count as either.

That a removed dye is put back whenever it should be, and that a suggested name is free, are only
tested. Each bath's name, jar and warning are compared with a model, through any series of edits,
Undo and Redo.

**Amounts and jars**

- Each bath in a design's sequence has the dye and water that the formula gives for its weight and
  percentage, rounded up to a tenth. A revision's amounts are only tested.
- No sequence or revision calls for more of a dye than its jar holds when it's offered. If carrying
  on doesn't fit, there's always a revision, though it may lose colors.
- With blank jars, a design gets the usual sequence. It also does whenever that fits the jars, unless
  that would break the rule above on adding a dye.
- A dye is found to be short exactly when its baths need more than its jar holds.
- A jar never holds less than zero, and a blank one stays blank. Finishing a bath takes its grams, or all
  that's there, and going back returns just what it took.
- An earlier amount in a jar is brought up to date by just what baths have taken or returned since.
  It ends the same whatever was taken and returned on the way, so the order of Undo and Back doesn't
  matter.

Adding up a dye's baths, and so how many grams it's short, is only tested. So is counting each bath
once through Done, Back, Undo, a revision, a reload, or ticking it as already taken.

A saved cloth is checked as it's read. It's reported as unreadable if it would miss a target that
wasn't accepted, wax or dip wet cloth, wax a region that its motif lacks, or end wet or waxed, or if
it records a miss that doesn't fit its waxing.

These are only tested.

- The arithmetic between amounts of dye and screen colors, and from two colors to a ΔE.
- The search meets every target that three baths can reach. It's compared with trying every series
  of baths, on generated dyes and targets, from white, tinted, dyed, waxed and wet cloth. A target
  that takes more is met only if it can share baths that the search chose for other regions.
- A revision is offered when one would help. After a miss is reported, and with the same shelf and
  enough dye, it flags only stained regions that no three baths can put right, and those that were
  flagged already.
- With short jars, a plan or a revision meets all the targets if three baths could meet each with a
  gram to spare. A lone color, or up to six shades of one dye, is met to the last tenth of a gram.
  Those are compared with trying every series of baths, for 700 g of cloth at 3%. That splitting a
  dye's baths wastes under half a gram is tested for generated weights and percentages.
- The weight and the percentages don't change the usual sequence's steps.
- A new dye has the starting values.
- A target is called too light only if no dye meets it. That's compared with trying a grid of dyes.
- A sequence is short. It's compared with a search of every series of full baths, on each choice of
  the eight colors that three primary dyes make. The four motifs, and twelve designs with a full
  shelf, are held to the lengths that they have today.
- Dropping a region changes nothing in the picture that's as wide as half a Fine line, and an
  uncovered Fine dot always shows. That's compared with a slow model that traces the picture's paths.
- The code doesn't panic, and the search ends in good time, even on a full shelf of pale dyes or
  short jars.
- All that the page draws, says and saves. test/crash.mjs kills a real browser five seconds after a
  save. A power cut hasn't been tried.

## The code

In site/src, rules/ has the mixing model, the cloth, the search, the jars and the revisions, with no
vars or views. art/ has the motifs and what shows of a drawing, state/ has what's saved, and views/
has the screens. Jars, the ledger and a cloth's baths know a dye by `Dye.id()`, which a rename keeps.

The page uses Stet's look, icons, tabs, dialogs, toasts, tooltips, shortcuts, data table, zoomable
picture and undo. It leaves out menus, since each choice has few enough options to show them all.
The dye totals are a list and not a data table, so that they wrap into columns on paper.
