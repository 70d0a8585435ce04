# Reviews

## 2027-01-08, at f3b0741

Two small bugs, in each of which the page disagrees with README.md. No sum was wrong.

### What was tried

- 300 random designs, spread over the five days, against a separate model of the ticket's rules.
  Half had their minimums trimmed to the fan's quiet speed or 10 L/s under it, if they were over.
  Schedules, supplies outside a flush and readings agreed to within rounding in every minute. No
  minimum that fitted was broken, and the vents always added up to the fan's figure.
- In Chromium: setting a minimum by keyboard, changing it back, reloading, Copy, Reset and Undo, two
  tabs at once, full storage, an unreadable save, changing a minimum in mid-play and rewinding, nine
  minimums of 600, and two runs of up to 150 random steps. The page was looked at in widths of 360,
  844 and 1,280 px, but not on a real phone.

### Bugs

Each starts from the page's first designs.

1. **The flush runs while the Frogs are still doing sport.**
   - Input: Wet lunch, with a flush in A. Follow the Frogs, and go to 12:17. The other four days have
     the same flush.
   - Right answer: README.md says that a flush is too loud to teach over, so "no room is flushed while
     any class works through a changeover", and that a class that stays where it is carries on with
     what it was doing. So either there's no flush until 12:20, or the page shows sport ending at 12:15.
   - What it did: the timetable has "11:20–12:20 Hall · Sport", and the bar says "1 class doing sport
     in the hall". Meanwhile A says "Flushing now 2,000 L/s", with 688 at the hall's vent. The hall's
     explanation at 12:20 has "Sport: Frogs … for 60 min … Flushed for 5 min."

2. **An explanation blames a share when a minimum took the air.**
   - Input: Wet lunch. Give B a fan of 1,000 L/s, and Art a minimum of 590. English keeps its share
     of 10, and is now scheduled 0 L/s. Go to 09:55, and select English in B.
   - Right answer: "The fan’s quiet limit held the room back for 55 min." README.md says that the fan
     is blamed "if the minimums leave nothing for its share". The page does say that with Art at 600,
     where English has the same 0 L/s and the same reading.
   - What it did: "0.0 L/s of fresh air each. The room had all that its share allows for 55 min."

### For the owner to decide

- **Minimums that only just fit leave classrooms with no air, and the warning goes away.** On Wet
  lunch, give Science, Art and the hall 600 each in A. The page says in red "They need a fan of at
  least 3,000 L/s." At 3,000 the note reads "The rooms share 1,800 L/s, the fan’s quiet speed." The
  other six rooms are still scheduled 0, and stale air is still 199 min, against 84 with no minimums.
  Should the note say that the shares get nothing?
- **Minimums that don't fit aren't kept.** In that design at 2,000 L/s, each of the three gets 400.
  The page warns of it. The ticket doesn't say whether the minimums or the quiet speed should give way.
- **A room with no share can get more than its minimum.** On Wet lunch in B, Music with a share of 0
  and a minimum of 100 reaches 213 L/s, by its sensor. The Assumptions tab says "A room with no share
  gets its minimum". README.md gives the exception, but that tab leaves it to be inferred.
- **A second Copy or Reset loses a design for good.** Give A a minimum, press "Copy from B", and then
  Reset A. The one Undo brings back the copy of B, and nothing brings back the minimum.
- **An unreadable save is set aside without a word.** With a minimum edited by hand to 5, the page
  opens with both first designs. The controls can't make such a save.
- **A flush is shown clearing a room a little too slowly,** as README.md warns. With the first shares,
  a flush and a fan of 2,000 or 5,000 L/s, the worst was the hall at 15:20 on the Concert day: 1,112 ppm,
  where the textbook curve gives 1,056.

## 2027-01-08, a second look, at 812caae

No new bug. The code hasn't changed since the review above, so its two bugs are still open.

### What was tried

All of it was in Chromium, on the site that `stet release` builds. Touch was emulated.

- 120 random designs, with windows, locks, flushes, minimums, heat recovery, no fan and random
  thresholds, read off the page and compared with a separate model. That covered 300 rows of Compare
  all days, 720 days of a followed class, and 480 explanations with the vents at that moment,
  including in a flush. Minutes and supplies agreed exactly, energy to within 0.1 kWh, and each
  event's part to about 1 ppm. What an explanation blames wasn't compared.
- The middle of every peak's dot, on all five days and for three pairs of designs, in widths of 360,
  820 and 1,280 px. Each was its own, and 30 taps each opened the right explanation.
- Dragging the thresholds to each end and into each other, selecting a room while zoomed or playing,
  dragging the timeline in mid-play, sorting both tables, and dark mode.
- Undo by keyboard, from behind an explanation, after a double click, and after copying each design
  over the other. It lasts its ten seconds.
- Storage that's refused, going Back after another tab's change, and a tab left open from before
  there were minimums. That tab can't overwrite a minimum, and says that its own change wasn't saved.

### For the owner to decide

Each starts from the page's first designs.

- **On a phone, scrolling can change a design.** At 360 px, open Change the designs, and scroll with a
  swipe that starts on Math's share in A, four fifths of the way along. The page scrolls, but the
  share also jumps from 10 to 51, and Wet lunch's stale air from 84 min to 131. That's saved, with no
  Undo, and a share's old number is shown nowhere. The fan's size jumps in the same way. Chromium's
  own slider does this on any page, but the ticket asks for controls that are easy on a phone.
- **The built site needs a web server, and has to be at the top of its site.** Opened from a file, it
  says only "This page doesn't run from a file. Put it on a web server." Served from a folder, as in
  /dist/, it's blank. SPEC.md and README.md say "with no server", which a designer could take to mean
  that she can bring the files to a meeting.
- **The average child includes those who are away.** On Museum trip, A shows 14 min of stale air a
  child. The 87 children at the museum count as 0, and the 83 in school average 29 min. So that day's
  row in Compare all days looks about twice as good as it was for those who were there.
- **"Flush between lessons" also runs after the last one.** On Wet lunch, with a flush in A, the fan is
  flat out from 15:15 to 15:20, for rooms that nobody comes back to. That's a seventh of the 1.6 kWh
  that the flush is charged. The corridor, where everyone is by then, gets none of the extra.
- **The concert's 120 parents never use the corridor.** They appear in the hall at 14:20 and vanish at
  15:15, so the corridor's peak at 15:20 counts 176 people and not 296. Neither the Assumptions tab
  nor README.md says so.
- **The sensors' hint says that they give "fresh rooms less" than their share.** On Wet lunch at 09:19,
  B's Math is fresh at 999 ppm, and gets 166 L/s against a schedule of 120. A sensor passes 100% at
  about 870 ppm, whatever the thresholds are. The Assumptions tab has the true rule.
