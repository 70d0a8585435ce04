# Reviews

## 2027-01-08, at f3b0741

Two small bugs, in each of which the page disagrees with README.md. No sum was wrong.

### What was tried

- 300 random designs, spread over the five days, against a separate model of the ticket's rules.
  Half had their minimums trimmed to the fan's quiet speed or 10 L/s under it, if they were over.
  Schedules, supplies outside a flush and readings agreed to within rounding in every minute. No
  minimum that fitted was broken, and the vents always added up to the fan's figure.
- In Chromium: setting a minimum by keyboard, changing it back, reloading, Copy, Reset and Undo, two
  tabs at once, full storage, an unreadable save, changing a minimum in mid-play and rewinding, nine
  minimums of 600, and two runs of up to 150 random steps. The page was looked at in widths of 360,
  844 and 1,280 px, but not on a real phone.

### Bugs

Each starts from the page's first designs.

1. **The flush runs while the Frogs are still doing sport.**
   - Input: Wet lunch, with a flush in A. Follow the Frogs, and go to 12:17. The other four days have
     the same flush.
   - Right answer: README.md says that a flush is too loud to teach over, so "no room is flushed while
     any class works through a changeover", and that a class that stays where it is carries on with
     what it was doing. So either there's no flush until 12:20, or the page shows sport ending at 12:15.
   - What it did: the timetable has "11:20–12:20 Hall · Sport", and the bar says "1 class doing sport
     in the hall". Meanwhile A says "Flushing now 2,000 L/s", with 688 at the hall's vent. The hall's
     explanation at 12:20 has "Sport: Frogs … for 60 min … Flushed for 5 min."

2. **An explanation blames a share when a minimum took the air.**
   - Input: Wet lunch. Give B a fan of 1,000 L/s, and Art a minimum of 590. English keeps its share
     of 10, and is now scheduled 0 L/s. Go to 09:55, and select English in B.
   - Right answer: "The fan’s quiet limit held the room back for 55 min." README.md says that the fan
     is blamed "if the minimums leave nothing for its share". The page does say that with Art at 600,
     where English has the same 0 L/s and the same reading.
   - What it did: "0.0 L/s of fresh air each. The room had all that its share allows for 55 min."

### For the owner to decide

- **Minimums that only just fit leave classrooms with no air, and the warning goes away.** On Wet
  lunch, give Science, Art and the hall 600 each in A. The page says in red "They need a fan of at
  least 3,000 L/s." At 3,000 the note reads "The rooms share 1,800 L/s, the fan’s quiet speed." The
  other six rooms are still scheduled 0, and stale air is still 199 min, against 84 with no minimums.
  Should the note say that the shares get nothing?
- **Minimums that don't fit aren't kept.** In that design at 2,000 L/s, each of the three gets 400.
  The page warns of it. The ticket doesn't say whether the minimums or the quiet speed should give way.
- **A room with no share can get more than its minimum.** On Wet lunch in B, Music with a share of 0
  and a minimum of 100 reaches 213 L/s, by its sensor. The Assumptions tab says "A room with no share
  gets its minimum". README.md gives the exception, but that tab leaves it to be inferred.
- **A second Copy or Reset loses a design for good.** Give A a minimum, press "Copy from B", and then
  Reset A. The one Undo brings back the copy of B, and nothing brings back the minimum.
- **An unreadable save is set aside without a word.** With a minimum edited by hand to 5, the page
  opens with both first designs. The controls can't make such a save.
- **A flush is shown clearing a room a little too slowly,** as README.md warns. With the first shares,
  a flush and a fan of 2,000 or 5,000 L/s, the worst was the hall at 15:20 on the Concert day: 1,112 ppm,
  where the textbook curve gives 1,056.
