# Is This Building Watertight?

This is a web page for finding out why a building in a city model has no volume. You drop in the
building's OBJ or OFF file, and the page draws it and lists its defects, such as holes and faces
that point the wrong way. Each defect is linked to its lines in the file. The page can then propose
a mended copy for you to save. There's no server, and the file stays on your device.

## Check and mend a building

The page is written in Stet, whose pages are experimental, and it has been tried only in Chromium.
Start it from this folder, and open http://127.0.0.1:8080.

    stet run --watch

Save these 13 lines as `house.obj`. They're a house of 10 m by 8 m by 6 m, which has no floor and
has one wall written backward.

    v 0 0 0
    v 10 0 0
    v 10 8 0
    v 0 8 0
    v 0 0 6
    v 10 0 6
    v 10 8 6
    v 0 8 6
    f 1 2 6 5
    f 6 7 3 2
    f 3 4 8 7
    f 4 1 5 8
    f 5 6 7 8

Drop the file anywhere on the page. It says **Not watertight**, and "Its one shell isn't closed, so
it has no volume." A shell is a set of faces that are joined by their edges. Two defects are listed,
and picking one turns the drawing to it and shows its lines.

| Defect | What the page says | Lines |
|-|-|-|
| Hole | 80 m² open, with a rim of 4 edges and 36 m | 1–4, 9–12 |
| Reversed face | 48 m² | 10 |

Press **Mend**. It lists two changes, "Fill of 80 m²" and "Face turned", and says that the copy is
**Watertight** at 480 m³. Press **Save the copy** to get `house-mended.obj`. It has the same eight
points, and these faces, of which the second has been turned and the last is the new floor.

    f 1 2 6 5
    f 2 3 7 6
    f 3 4 8 7
    f 4 1 5 8
    f 5 6 7 8
    f 1 4 3 2

There's more to try, on your own file or on one of the four **Samples**.

- Drag to turn the building, hold Shift to slide it, and scroll or pinch to zoom. **Take apart**
  pulls the shells away from each other.
- Pick a line of the file, or a face or a pin in the drawing, to see it in the other.
- **Treat nearby points as one** shows what would be left if duplicate points were joined. That's
  called joining here.
- **Parts** gives the volume of each named part, if the file has two or more.
- **Save report** writes the findings and their lines as text. **Guide** has the colors and keys.

## What's proved, and what's only tested

**No volume is proved to be the right number,** whether it's a shell's, a part's or a mended copy's.
Nor is it proved that a sound building or part gets one, or that Mend's changes are the right ones.
Those are only tested, and the limits under [The other rules](#the-other-rules) are cases where they
go wrong.

These rules are proved for every mesh, starting from the faces that were read from the file.

1. **A shell is closed only when every edge belongs to exactly two faces.** Those are counted over
   the whole mesh. A shell whose edges all have two faces, each running along it once, is always
   called closed.
2. **A shell has a volume just when it's closed and its faces agree in direction,** which means
   that each edge is run along once each way.
3. **Each face is in just one shell, once,** unless joining has left it with no sides. A shell shares
   no edge with the rest of the mesh, and can't be split into pieces that share none.
4. **A building is watertight, and has a total, just when it has a shell, every shell has a volume,
   and no defect is listed,** apart from notes on joined seams and on faces that joining has shrunk
   away. So every edge has two faces that agree in direction. A line that was left out always counts
   against it.
5. **The total is the sum of the shells' volumes, each added once,** where a hollow's is negative.
   It's more than zero, which is checked for every building: a total that isn't becomes a defect.
6. **Joining is optional.** Without it, the faces that are judged have just the corners that were
   read, whatever the distance for nearby points is set to.
7. **Joining moves no point further than that distance.** The point that stands in for it never has
   a stand-in of its own, so a row of close points can't shrink into one.
8. **The joined faces are the file's own, with those stand-ins for their corners.** Each keeps its
   sides in order and direction, and loses only those whose two ends have become one point. It
   shrinks away just when fewer than three different points are left.
9. **The headline says "Watertight" by itself only if no point was treated as another.** Otherwise a
   watertight building is "Watertight once joined". The count of those points is exact.

These are proved of Mend, for every file and every choice.

10. **The copy's verdict, total and defects are just what opening its bytes gives,** at the same
    distance with joining off. So its defects give the copy's line numbers.
11. **The copy has the source's points, in the same order, with the same numbers and coordinates,**
    even those that no face uses. That's checked for every copy, and one that fails isn't offered.
12. **A file that's judged watertight has nothing to mend,** with joining off and nothing struck
    out, because the steps are then skipped.

These are proved of Parts, starting from the `o` line that each face was found to be under.

13. **Each face that's in a shell is counted in just one part, once,** whenever parts are listed.
    They're listed just when two such faces are under different names.
14. **A part has a volume only if it's made of whole shells that have volumes.** A figure of zero or
    less is never given, which is checked for every part.

The last two are about the search for faces that cut through each other, and about your file.

15. **A shell's search is only marked as cut short once it has blamed a face,** and then it gives a
    defect that's marked too.
16. **The source is never altered,** by Mend or anything else. The compiler sees to that, since an
    opened file's fields are read-only. It's proved that its bytes are kept as they came, and that
    the lines that are shown are those of its text, less their endings (LF, CR LF or CR) and up to
    two byte order marks at the start. In those lines, any bytes that aren't UTF-8 are replaced.

The claims have their own definitions of a note, a distance and a line, so a slip in the code's
can't change them. They assume the claims of Stet's libraries, and don't say that the code never
panics.

**Everything else is only tested.** That means all the other rules, and these jobs:

- reading points, faces and the parts' names, and refusing files and lines;
- finding all the nearby points, since rule 7 would hold if none were found;
- finding the defects, and finding none in a sound building, since rule 4 would hold either way;
- that a search stops early in no other way than rule 15's, that its defect reaches the list, and
  that a tangled file is quick, and has no total when its shells aren't all compared;
- each part's name, place in the list, hollows, defects and marks;
- what each of Mend's steps does, that a copy is offered, and how its lines are written or kept;
- every length and area, each defect's lines, the drawing, and that the page shows and saves the
  findings and the bytes that your choices ask for.

Shells, nearby points and bad edges are compared with slow, plain versions on generated meshes.
Buildings are carved at random from a block of rooms, then damaged, named and mended, and their
answers are checked by counting rooms. Shells that cut through themselves, terraces, inner rooms and
courtyards are drawn at random too, and many are turned every way and rounded to the millimeter on
the map. Picked defects are judged by the pixels that are painted, and the page's figures are
compared with answers that were worked out by hand.

## The other rules

### Reading a file

- A file may be up to 5 MB. Coordinates are read as meters, and Z is up unless you say that Y is.
  Each new file is first judged as it's written, with joining off.
- OBJ lines that bound nothing are passed over: textures, normals, materials, loose lines and
  points, and hints such as `lod` and `bevel`. Curved surfaces, unknown words and lines that can't
  be read are **left out**, which is a defect.
- A `#` begins a comment unless it follows a dot, so `1.#QNAN` isn't read as 1. A defect is linked
  to every line of a point or a face that goes on after a backslash.
- A file is refused if its points seem to carry their own numbers: it has three or more point lines,
  each has just four numbers, and the first numbers count up by one from 0 or 1. Otherwise whatever
  follows three coordinates is taken for a weight or a color.
  *Limit:* points that are numbered in any other way are misread, and the volume is wrong.
- Points aren't questioned. *Limits:* a stray corner with a height of -9999, or left at `0 0 0` on
  the map, can give "Watertight" with a huge volume. Points that no face uses aren't mentioned, so a
  file that's cut off before a part's faces can be "Watertight" without that part. So can two files
  that are run together, once they're mended.

### Shells, gaps and seams

- Faces that touch only at a corner are in different shells. Solids that share an edge are one
  shell, which isn't closed. A face that runs out along an edge and back, as some exporters write to
  reach a courtyard, isn't two faces, so its shell isn't closed either, and the page says why.
- **Nearby** starts at 1 mm, and has 0.1% added for rounding. *Limit:* nearness isn't passed along,
  so two points 0.2 mm apart are left unjoined at 1 mm if an earlier point takes only one of them.
- An open edge is a **seam** if its own ends are nearby, or if another open edge lies on it, end to
  end, and their faces don't lie one on the other there.
- Any other open edge is a real gap: a **hole**, a **crack** with no width (a T-junction), the
  **free edge** of a flap, or the outline of a **loose sheet**. A gap between duplicate points that
  aren't nearby is a hole, however thin. *Limits:* a face that's missing beside an overused edge
  leaves no whole rim, so it's listed as a free edge. A thin solid that lacks a face, or a low roof
  with no underside, is called a loose sheet if its faces are under 1% larger than the gap, and Mend
  doesn't fill it.
- **Two faces lie one on the other** at an edge if they leave it the same way, whichever way they
  point: within 6°, and no more than 4 mm apart where the shorter one ends. A warped face counts as
  flat here, and one that's 2 mm wide or less lies on nothing. So two floorless houses with a wall
  in one place each have a hole. Such edges that go round nothing are a free edge. A shell is
  **folded** if two of its faces lie so along their edge.
  *Limits:* faces that part by more still make a seam. So a floorless house with a floorless pyramid
  inside it, on the same corners, has no hole, and Mend with joining takes the pyramid off its
  volume. And joining pays no heed to folds, so a floorless house and a lower copy that faces inward
  are "Watertight once joined", at what's between their roofs. Mend a terrace with joining off.

### Courtyards

Shells that a seam joins count as one in these rules.

- **Rims in one plane make one hole.** Rims of a shell that lie inside another of its rims, in that
  plane to within 2 mm, are its courtyards, and the area and the hatching are what's between them. A
  rim inside a courtyard's begins a hole of its own. Mend's fill leaves the courtyards open, and is
  cut into a few faces, two for one plain courtyard.
- **A face between the rims keeps them apart,** if it lies in their plane there or goes through it.
  In the findings that's a face of any shell. For Mend it has to be of their own, so a courtyard
  stays open even if the block stands on another shell. *Limit:* a flat sheet with an opening is
  listed as two holes, and Mend leaves both.
- **Mend leaves two holes open if a rim of one lies inside a rim of the other,** in the same shell.
  Seen square on to the outer rim, none of the inner one may be outside, nor may it just run along
  that rim. Its every corner has to be within 1 m of the outer one's plane.
  *Limits:* a courtyard whose walls stop over 1 m from the floor is taken for a light well. It's
  floored over, as is one whose walls are another shell, so untick both fills. And some rims are left
  that could be filled, such as a gap in the top of a low, floorless slab, or the foot of a tower
  that's joined to the block and stands in its courtyard.

### Reversed faces, solids and hollows

- In a closed shell that isn't inside another, the **reversed** faces are those that point inward,
  even if they're the majority. If they all do, it's **inside out**, which is a defect, though Shells
  gives it a volume. In an open shell it's a best guess, and faces that all agree aren't blamed.
  *Limit:* directions aren't compared across a seam or an overused edge, so mending one may reveal
  more.
- A shell is **inside** another if no part of it is outside. It may touch the other's walls, to
  within 2 mm. One that fills the same space is a second copy if it faces the same way, and is never
  a hollow. Before a closed shell's faces are blamed, it's also tried against all the open pieces
  together, so that seams in the walls round it don't matter. *Limit:* large gaps in those walls, or
  loose faces within them, can still make a hollow look inside out.
- A shell that faces inward inside another is a **hollow**, and is taken off the total. One that
  faces outward there is a **solid inside another**, which is a defect, but a solid may stand in a
  hollow. Hollows that only touch, but would leave a total of zero or less, are **more hollow than
  solid**. *Limits:* a part that's wholly inside out, within another, is taken for a hollow. A solid
  that just fills a hollow is a solid inside another, so there's no total, and both parts are marked
  as sharing space.
- **Inside another, a closed shell whose faces disagree** is a solid if more than half of its area
  points outward, and otherwise a hollow. The faces that go against that are the reversed ones, which
  Mend turns. A lead of up to 0.1% of the area is put down to rounding, and in Mend a fill's area
  counts too. *Limits:* a room with half of its area reversed, or more, is taken for a hollow. Mend
  then takes it off the total, and makes a solid of any hollow within it. A hollow that's mostly
  reversed becomes a solid inside another.
- **Mend doesn't turn a shell that faces inward if it may be a hollow,** and the list says so. That's
  when it stands within walls that have a large gap, or that are there twice, or when tangled shells
  weren't all compared. Nor does Mend make a hollow of a solid inside another. *Limit:* a hollow
  whose faces are all reversed stays a defect.
- **In Parts, a hollow is taken off the part that it lies in,** even if its faces are under another
  name. They're still counted under that name, and a part that has only hollows has no volume.
  *Limits:* a shell that isn't closed takes nothing off the part round it, and doesn't mark it, so a
  hollow with a gap leaves that figure too large. Where parts share space, a hollow can be taken off
  the wrong one, and if one of them isn't closed, the other isn't even marked. A sound part can show
  "Has a defect" if its hollow also lies in a part with a reversed face, or if it has the faces of a
  hollow in another part's open walls.

### Repeats and party walls

- Of faces with the same ring of point numbers, either way round, Mend keeps the first and removes
  the **repeats**.
- The first goes too if it's a **party wall**: a repeat faces the opposite way, and each of its edges
  still has three or more faces. All repeats are judged before any party wall goes, so walls that
  meet at an edge go together. If all the repeats point the same way, the first always stays.
  *Limits:* only direction tells a party wall from a shared floor. So a party wall with one side
  reversed stays until you strike it out, and a shared floor with one copy reversed goes. The inner
  solid is then taken off the volume, unless it has a wall that's folded on the outer one's. A party
  wall also stays if it's cut into triangles or its sides have different corners, so joining then
  leaves the copy not closed.

### Cuts and overlaps

- **Faces cut through each other** where a shell that has a volume passes through itself, or a
  face's own edges cross. The faces that cross are linked, and the shell's figure is marked as not
  to be trusted. It has passed through itself if some space is wrapped twice or the wrong way round
  and has room for a ball 2 mm across, or if an edge goes over 2 mm through a face.
  *Limit:* a blade or a tip that's thinner than 2 mm can be missed, here or in another shell, but
  only if it has corners just where it goes through.
- **Shells overlap** where two that have volumes share space, and neither is inside the other. Each
  keeps its own volume. A face reaches into a shell if part of it is inside and more than 2 mm from
  that shell's faces, or if an edge goes right through one. If two near copies each stick out and no
  face reaches in, all their faces are linked.
- **Touching is no defect,** nor is reaching through by 2 mm or less. *Limit:* within a few
  millimeters of a corner, up to 4 mm may pass as touching. So do two plates of 4 mm or less that lie
  in one plane.
- **A warped face is no defect,** and is judged as it's drawn, which is as flat triangles between
  its corners. A shell's volume still takes it as a fan round its middle. *Limit:* those triangles
  can cut a face that a smooth one would miss, or the other way round, as in a thin warped roof or
  where two parts share a warped wall. Write such a face as triangles to settle its shape.
- **A search can be cut short once a shell is known to cut through itself,** if it then runs long.
  If it's their overlaps that run long, such shells are compared with no more others. The defect and
  the saved report say that some faces or overlaps may be missing. A file whose faces make up to
  1,200 triangles is always searched in full, and so is a sound shell.
  *Limit:* when shells weren't all compared, a hollow in a tangled one, or in walls with seams, may
  be listed as inside out, and a part that a tangled one reaches into may be unmarked.

### Parts

- A **part** is the faces that follow an `o` line in an OBJ file, up to the next one. `g` lines don't
  count. Nor is a line that's left out, or a face that joining has shrunk away, counted in it. Naming parts
  changes no verdict, total, shell or defect of the source.
- Its **name** is the rest of that line, without any comment or outer spaces, and has one space
  where it goes on after a backslash. The same name again, byte for byte, continues the same part.
  So case and inner spaces count, and two names that aren't UTF-8 differ even if they look alike
  here. Faces before any `o` line, under one with no name or under `o Unnamed` are "Unnamed".
  *Limit:* `o Unit #1` and `o Unit #2` are one part, with their volumes added.
- The **list** is beside Shells. It gives each part's name, number of faces and volume, in the order
  of their first faces, and leaves out a part with no faces. Pick one to see its faces and lines. It
  follows the switch for nearby points, and in Mend it's the copy's.
- A part's **volume** is that of its shells, less their hollows. It has none if it has a defect of
  its own, and the list says why. Those are the defects of its shells, such as being inside out, and
  any line that's left out under its `o` line. A point that can't be read counts only through the
  faces that name it. The other parts keep their figures, but for the limits on hollows above.
- A part that **shares a shell** with another isn't judged by itself, so it has no volume either.
  *Limit:* one edge is enough, as with a canopy that hangs from a house, or a garage that uses two of
  its corner points. Joining, or Mend's removal of a party wall, can also make one shell of two parts
  that touch, as with the chapel's tower and spire.
- Parts that overlap, lie one inside another or are copies each keep their own figure, which is
  marked as **sharing space**. If that happens within one part, it has no volume.

### Mend

Mend takes these steps in order, each on the last one's result, and other defects stay.

1. **It removes the faces that you strike out,** which may be face lines that couldn't be read.
2. **It joins nearby points,** only if that switch is on. Faces name the stand-ins, and those that
   shrink away go.
3. **It removes repeats and party walls.**
4. **It closes cracks,** by adding the missing corners to the face with the longer edge. That
   includes one that opens into a hole, so that the fill has no spike. *Limit:* a face whose every
   edge is cracked is a loose sheet over a hole, so the hole is filled and the sheet stays.
5. **It fills each hole that's flat,** using only its rims' points, and a single rim gets one face.
   A rim is flat if no corner is over 2 mm from the plane through its middle, so one corner of a
   rectangle can be 8 mm from the plane of the other three. A hole is left, with the reason, if its
   rim is bent, crosses itself, is broken by a seam or may be a courtyard's, or while any line is
   left out.
6. **It turns reversed faces and inside-out shells,** only in shells that are now closed. No face is
   turned in a shell that's folded, and the list says so.

In Mend (the M key), the drawing, the verdict and the lists are the copy's, but Save report is still
about the source and its parts. New faces are green, and changed ones pink. **Changes** links each
change to the source's lines, and the file pane lists the **Source** or the **Copy**.

To strike a face out, pick it and press **Strike out** on the drawing or the X key, or press the
button on its line. That button puts it back too, as does **Put back** in the list. You can also
untick a fill. It's known by its rims' points, so if a later choice changes those, it's a new fill.
Your choices last until you open another file.

### The saved copy

- The copy has the source's format, and its name has `-mended` before the extension. Every line that
  needn't change is kept byte for byte, with its ending. A removed face's lines are deleted. OFF's
  count of faces is corrected, and its count of edges is left as it is.
- A changed face keeps its place, comment and color, and drops any corner that only repeats the one
  before it. A corner that stays keeps its number as written, even a negative one. The corners keep
  their texture and normal numbers too, unless the face gains a corner, when they all lose them.
- A fill goes in the part that has the last of the faces along its rim. It's written after that
  part's last face line in the source, even if that's removed, or later if its points come later. If
  its last point comes under another name, it goes just before the next `o` line or at the end of the
  file, under a copy of its own part's `o` line. So no other face changes its part or its group, and
  a file with one part still has one.
- A new face takes the ending of the line before it. If that's the file's last, and ends in a
  backslash, a blank line goes between them.
- There's nothing to save if the copy's bytes would be the source's. There's no copy if no face would
  be left, or if it wouldn't read back as meant, as when deleting the first line would bring a stray
  byte order mark to the start of the file.
- A copy that grows past 5 MB can be saved, but the page warns that it can't open it again.

### Picking a defect

- The file scrolls to a picked defect's lines, and the drawing turns to it and numbers its points.
  Picking in the drawing itself leaves the view where it is. A point's number moves to wherever no
  pin or other number covers it, and if there's no such place nearby, it's written over them.
- **A hole is shown from outside,** with its hatching in view and its pin unfaded. Outside is
  wherever a line of sight gets in through the hole without meeting a face or another gap first, so
  reversed faces don't mislead it. The view stays above the ground if it can, unless the hole faces
  down, and moves in on a narrow hole. If the pin's own place is covered or cramped, it stands on an
  open part of the hole until you let go. A hole with no such line of sight is shown from any side
  that it can be seen from, so picking a hole that's in view never hides it.
- **Any other defect is shown in the same way,** with part of it in plain view and its pin unfaded.
  If its faces are all covered, the pin stands on their edges.
- *Limit:* about 2,000 directions are tried, from 1° to 10° apart, so a view through a narrow chink
  can be missed, as can an edge at the bottom of a slit that's sharper than about 35°. If none shows
  a hole, the drawing stays put when some of its hatching is already in view. Otherwise it faces the
  hole's side that's away from the building's middle, and the pin stays faded. **Take apart** may
  uncover it.

### Speed

- The searches for cuts and overlaps make a large sound file take up to about twice as long to open.
  Round or zigzag walls with thousands of corners can take up to four times as long, and a floor
  that's written as a fan of 10,000 slivers took 9 s.
- A tangled file of one shell or a few took up to about twice as long as a sound one, which was 6 s
  for 120,000 faces. *Limit:* thousands of defects are slow. Each pair of shells that overlap is one,
  so 300 boxes at one spot can take 18 s to open. A tangle of 19,200 loose faces took 9 s.
- Each choice in Mend works the copy out afresh. That takes up to about twice as long as opening the
  file, which was 5 to 10 s for files of over 4 MB, and 15 s for a floor with 3,600 courtyards.

## The code

    stet prove      # proves the claims
    stet test       # runs the tests, of which the page's need Chromium
    stet release    # writes the site to site/dist

The code is in site/src. The state is in the files at the top, and the views are in views/. None of
the other folders has a var or a view.

| Folder | What it has |
|-|-|
| reading/ | The parsers for OBJ and OFF |
| rules/ | Edges, shells, volumes, nesting, crossings, and the allowance for tangled files |
| defects/ | What's wrong with a mesh. purposes.stet tells solids from hollows |
| parts/ | The sums for the named parts |
| mending/ | Mend's steps |
| writing/ | The edits to a file's bytes |
| wording/ | What the page says |
| drawing/ | A small depth-buffer renderer, and the aiming of its camera |
| samples/ | The four samples |
| testing/ | The meshes, files and steps that tests share. A slow model stays with its own tests |

The main claims are in rules/model.stet, rules/twins.stet, rules/hunt.stet, defects/report.stet,
defects/cuts.stet, reading/statements.stet, wording/verdict_words.stet, mending/mend.stet and
parts/parts.stet.

The page uses Stet's look, panes, data table, gestures, zoom buttons, uploads, icons, menus, tabs,
dialog and shortcuts. It leaves these:

- extra/code_view marks one range of lines. A defect's lines are scattered, and each line here needs
  its own button, point number and pins.
- extra/diff_view compares two texts. Mend's changes are listed by their reasons, and its lines need
  the same buttons and pins.
- extra/zoomable's frame pans a flat picture, and here a drag has to turn a solid.
- Toasts are easy to miss. A refused file gets a banner across the page, since the verdict below it
  is still about the last building.
- Tooltips have little to add, since on a wide screen the page's own controls have words on them.
