# Reviews

Bugs 1, 6, 7 and 8 have since been fixed, and Mend now leaves bug 9's holes and an uneven courtyard.
The owner has let the rest stand, and README.md gives them as limits.

## 2027-01-08, of 88f41bf

**What I tried.** In Chromium: parts that touch, nest, overlap or are copies; odd names; sorting and
picking parts; unticking a fill, leaving Mend and coming back; saving the copy and opening it again;
and a dozen files of over 3 MB in turn, one with 22,000 parts, at about 10 s each. On 120 random
files, joined and not, the page's shells and its parts' faces matched an independent count. Through
a throwaway caller: 12,000 random sets of boxes against counted cubes, and 15,000 damaged samples
through Mend, with no panic and no copy that changed when it was mended again. I didn't try
dragging, touch, or how a picked defect is aimed at.

Every case below was seen in the page, with joining off unless it says otherwise. A semicolon stands
for a new line. The **box** is these 14 lines, and holds 480 m³: `v 0 0 0; v 10 0 0; v 10 8 0;
v 0 8 0; v 0 0 6; v 10 0 6; v 10 8 6; v 0 8 6; f 1 4 3 2; f 1 2 6 5; f 2 3 7 6; f 3 4 8 7;
f 4 1 5 8; f 5 6 7 8`. Its first face is the floor, and its last the roof. Other boxes are written
the same way, with points of their own. The **hollow** is a box from (2, 2, 2) to (4, 4, 4) with
every face reversed. The **room** is a box from (1, 1, 1) to (5, 5, 5) with only its roof reversed.

### Bugs, worst first

**1. Mend turns a solid into a hollow, and calls the copy watertight.**

- Input: `o House`, the box, `o Room`, the room. Press Mend.
- Right: the room stays a solid of 64 m³, and there's no total. Five of its six faces point outward,
  and README.md says "A solid inside another is never turned".
- Seen: those five are turned. The copy is "Watertight" at 416 m³, with no defect. House has 416 m³,
  and Room is "Only a hollow in another part".
- With the hollow after House's box, Mend also turns that sound hollow into a solid, though "Hollows
  stay hollows". The copy is "Watertight" at 424 m³.

**2. A hollow is taken off the wrong part where parts share space.**

- Input: `o House`, the box, the hollow, `o Ground floor`, and a box from (0, 0, 0) to (10, 8, 5).
- Right: House has 472 m³. "A part's hollows are taken off its volume", and README.md says that
  parts that lie one inside another, or are copies, "each keep their own figure".
- Seen: House has 480 m³, and Ground floor 392 m³. Both are marked as sharing space, which doesn't
  warn that the figures themselves are off.
- The same goes for a copy. Write `o House`, the box, the hollow, `o Twin`, and both again with each
  face cut into two triangles. House has 480 m³ and Twin 472 m³, though they're the same shape.
- It can happen with no mark at all. Write `o House`, the box, `o Twin`, the box without its floor,
  and the hollow. House has no hollow and should have 480 m³, but has a plain 472 m³.

**3. A thin solid that lacks a face has no hole, and Mend can't fill it.**

- Input: a roof slab, as a box from (0, 0, 0) to (100, 80, 0.2), without its floor.
- Right: a hole of 8,000 m², which Mend fills to give 1,600 m³. The page is to trace the rim of each
  hole, and fill each that's flat. It does both if the slab is 0.25 m thick.
- Seen: a "Loose sheet", for which the advice is to join it on or remove it. Mend finds nothing to
  do.
- So is a low hipped roof with no underside. Write the box, and then `v 0 0 6; v 10 0 6; v 10 8 6;
  v 0 8 6; v 5 4 6.5; f 9 10 13; f 10 11 13; f 11 12 13; f 12 9 13`, under `o House` and `o Roof`.

**4. A solid that just fills a hollow costs a sound building its total.**

- Input: `o House`, the box, the hollow, `o Tank`, and a box from (2, 2, 2) to (4, 4, 4).
- Right: "Watertight" at 480 m³, with House at 472 m³ and Tank at 8 m³, unmarked. They only touch,
  and "Touching is no defect". With the tank's top at 3.99, it's "Watertight" at 479.96 m³.
- Seen: "Closed, but faulty", with a "Solid inside another" and no total. Both parts are marked
  "Shares space with another part".

**5. A reversed face in one part hides a sound part's figure.**

- Input: `o House`, the box, the hollow, `o Room`, the room.
- Right: House has 472 m³. It's sound by itself and shares no edge, and "Trouble in one part
  shouldn't hide a sound part's figure".
- Seen: House has None, and "Has a defect".

### For the owner to decide

README.md allows each of these, but they could hurt a user.

- **Should parts that share an edge get volumes?** This is README.md's own question, and it goes
  beyond canopies. A sound garage that's built against the house, and uses two of its corner points,
  leaves both with None. If it has points of its own, both have figures until joining is turned on.
  With a whole wall in common, Mend with joining then gives a watertight copy in which neither has
  one.
- **Should more files with numbered points be refused?** Number the box's points from 101, as in
  `v 101 0 0 0`, and it's "Watertight" at 320 m³. Number them 1 to 7 and 9, and it's 340 m³.
- **Should Mend fill a courtyard whose rim isn't level with the outer one?** Take a block of 30 m by
  24 m by 10 m with no floor, whose 12 m square courtyard's walls stop 0.1 m above the ground. Both
  fills come ticked, so the courtyard is floored over, and the copy is "Watertight" at 5,774.4 m³.
- **Should a named part that's wholly inside out count as another's hollow?** In bug 1's file, have
  all six of the room's faces point inward. It's "Watertight" at 416 m³, with no defect, and Room
  has no volume.
- **Should a part be marked while its hollow has a gap?** Put the hollow under `o Void`, less one
  wall. House has a plain 480 m³, though it will hold 472.
- **Should a `#` in a name begin a comment?** `o Unit #1` and `o Unit #2` become one part, "Unit",
  with their volumes added. The ticket asks for that, but nothing on the page says that it happened.
- **Should a hollow in open walls count against the part that has its faces?** Put the hollow under
  `o Garage`, after a sound garage, and leave out House's floor. Garage has None, and "Has a defect".
- **Is there a limit on overlapping shells?** Each pair is a defect, so 300 small boxes at one spot
  (57 KB) take 18 s to open, and list 30,317 defects.

## 2027-01-08, of 7a29f50

**What I tried.** What the review above left out, all in Chromium: dragging, touch, pinching and the
keys; odd spaces, stray points and files that are cut short or run together; and some 20 large or
tangled files, of up to 2.3 MB. About 6,000 random presses, picks and resizes gave no panic. Mend
never gave a wrong total on 2,300 buildings with random cracks, gaps, seams, repeats and reversed
faces. Of 2,900 houses with dormers, chimneys, lofts or slivers, turned and rounded on the map, all
but two were watertight, and in those my rounding had put corners on one spot. I picked thousands of
defects, but judged the aim by eye only for the chapel's hole. I didn't try the bugs above again.

The **box** and its notation are as above, and joining is off unless a case says otherwise.

### Bugs, worst first

**6. Mend takes a shared floor for a party wall, and calls half a house watertight.**

- Input: the box, and a ground floor within it that uses the same four bottom points:
  `v 0 0 3; v 10 0 3; v 10 8 3; v 0 8 3; f 1 4 3 2; f 1 2 10 9; f 2 3 11 10; f 3 4 12 11;
  f 4 1 9 12; f 9 10 11 12`. Press Mend.
- Right: no total, or 480 m³. Both floors face down, so they aren't the two sides of a wall. Step 3's
  wording allows removing them, but README.md also says "A solid inside another is never turned".
- Seen: "Party wall removed" and "5 faces turned". The copy is "Watertight" at 240 m³, with no
  defect, and so is the saved file when it's opened again.
- With points of its own, a box from (0, 0, 0) to (10, 8, 5) is rightly a "Solid inside another".
  Mend with joining then gives "Watertight" at 80 m³. Two levels of detail of one building can have
  this shape.

**7. A missing face is called a seam if two shells both lack it.**

- Input: the box and a box from (0, 0, 0) to (10, 8, 5), each without its floor.
- Right: a hole of 80 m², or one in each. SPEC.md has the page tell real gaps from seams. README.md's
  definition of a seam takes this in, but nothing covers that ground.
- Seen: no hole. The one defect is a seam, with "Nothing is missing here", and the verdict says "Its
  only openings are seams. Try treating nearby points as one." Take that advice and press Mend, and
  the lower box is turned inside out. The copy is "Watertight" at 80 m³.
- A two-sided export gets the same words. Write the box without its roof, and then again with
  points of its own and every face reversed. No hole is listed, joined or not.
- Two houses in a terrace, with no floors, can't be mended. Write the box and a box from (10, 0, 0)
  to (20, 8, 6), each without its floor. Each has a whole, flat rim, and filling both would give
  960 m³. The page lists one hole and a seam, and Mend leaves it as "broken by a seam". With joining,
  as it advises, the copy has a free edge and three overused ones.

**8. One extra point line can freeze the page for minutes, on a file of 98 KB.**

- Input: a 20 m cube whose sides are cut into 1 m squares, each as two triangles (4,800 faces). List
  its points in random order, with the faces numbered to match. Then write the first `v` line twice,
  so that every number is out by one.
- Right: an answer in seconds. Without the extra line it opens in 1.4 s, and the slowest opening
  that README.md gives is about 10 s.
- Seen: 285 s, and then "Faces cut through each other". A like cube of 2,700 faces with its points
  scrambled took 50 s, and 39 s more for Mend. Other jobs were running on the machine. If the points
  are sorted by place, the extra line costs nothing.

**9. A flat sheet with an opening is two holes, and Mend fills over the sheet itself.**

- Input: a canopy with a skylight, `v 0 0 0; v 10 0 0; v 10 8 0; v 0 8 0; v 4 3 0; v 6 3 0; v 6 5 0;
  v 4 5 0; f 1 2 6 5; f 2 3 7 6; f 3 4 8 7; f 4 1 5 8`.
- Right: a "Loose sheet", as README.md calls such an outline. At most 4 m² is open.
- Seen: a hole with "80 m² open", and another of 4 m². Mend ticks both fills, and makes a "Shell with
  no thickness".

### For the owner to decide

README.md allows each of these, but they could hurt a user.

- **Should a stray point be flagged?** Give one of the box's corners a height that means "no data",
  as in `v 10 8 -9999`, and it's "Watertight" at 200,460 m³, with no defect. With the box at
  (500000, 5700000, 30) and its first point left at `0 0 0`, it's 91,501,080 m³. Faces may be warped
  by any amount.
- **Should Mend remove a party wall that's cut into triangles?** Write the box and a box from
  (10, 0, 0) to (20, 8, 6), which is "Watertight" at 960 m³. Mend with joining removes the wall. If
  each face is two triangles, the wall stays, even with matching diagonals, and the copy is "Not
  watertight". The Guide says that Mend removes "both sides of a party wall".
- **Should points that no face uses be mentioned?** Write the box and a second box, and cut the file
  off before the second's faces. It's "Watertight" at 480 m³, with nothing to say that a part is
  gone. Run two files of one box each together, both numbered from 1, and Mend removes the second's
  faces as repeats, with the same result.
