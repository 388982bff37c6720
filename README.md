# Is This Building Watertight?

A web page that finds out why a building in a city model has no volume. Drop in its OBJ or OFF file,
and the page takes it apart into shells, traces the rim of each hole, and lists seams of duplicate
points, reversed faces, overused edges, faces that cut through each other and shells that overlap.
Every defect is linked to its lines in the file, and Mend proposes a mended copy to save. There's no
server, and the file stays on your device.

It's written in Stet, whose pages are experimental. It has been tried only in Chromium.

    stet run --watch    # serves it on port 8080
    stet prove          # proves the claims
    stet test           # runs the tests, of which the page's need Chromium
    stet release        # writes the site to site/dist

## Using it

- Drop a file of up to 5 MB anywhere, or try one of the four samples.
- Pick a defect. The drawing turns to it and numbers its points, and the file scrolls to its lines.
  It works the other way too: pick a line of the file, or a face or a pin in the drawing.
  Picking in the drawing leaves the view where it is.
- Drag to turn the building, hold Shift to slide it, and scroll or pinch to zoom. **Take apart**
  pulls the shells away from each other.
- **Treat nearby points as one** shows what would be left if the seams were joined.
- **Parts** gives the volume of each named part, and **Mend** proposes a mended copy, as below.
- **Save report** writes the source's findings and their lines as text, in Mend too. **Guide** has
  the colors and keys.

## Parts

When an OBJ file has two or more parts, **Parts** is listed beside Shells. It gives each part's
name, its number of faces and its volume, in the order of their first faces. Pick one to see its
faces and lines. The list follows the switch for nearby points, and in Mend it's the copy's. Save
report has the source's.

- A part is the faces that follow an `o` line, up to the next one. `g` lines don't count.
- Its name is the rest of that line, without any comment or outer spaces. Exactly the same name
  again continues the same part.
- Faces before any `o` line, or under one with no name, are "Unnamed". A part with no faces isn't
  listed.
- A part's volume is that of its shells, less their hollows.
- A part has no volume if it has a defect of its own, or shares a shell with another part, and the
  list says why. The other parts keep their figures, but for the cases under Limits.
- Each face that's judged is counted in just one part, and naming parts changes no verdict, total,
  shell or defect of the source.

A part that shares an edge with another isn't judged by itself, so it has no volume. That goes for a
house with a canopy hanging from its edge, or a garage that uses two of its corner points.

## Mending

**Mend** proposes a mended copy to check and save. It takes these steps in order, each on the last
one's result, and other defects stay.

1. **Remove the faces that you strike out,** which may be face lines that couldn't be read.
2. **Join nearby points,** only if that switch is on. Faces name the stand-ins, and those that
   shrink away go.
3. **Remove repeats.** Of faces with the same ring of point numbers, either way round, the first is
   kept. That goes too if it's a party wall: a repeat faces the opposite way, and each of its edges
   still has three faces. If all the repeats point the same way, the first always stays.
4. **Close cracks,** by adding the missing corners to the face with the longer edge.
5. **Fill each hole that's flat to within 2 mm,** using only its rims' points. A single rim gets one
   face, and courtyards stay open. A hole is left, with the reason, if its rim is bent, crosses
   itself or is broken by a seam, or while any line is left out. Where a rim lies inside another rim
   of its shell, within 1 m of that one's plane, and they aren't one hole, both are left. You can
   untick a fill.
6. **Turn reversed faces and inside-out shells,** only in shells that are now closed. Inside another
   shell, one whose faces disagree becomes a solid or a hollow, as most of its area has it. No face
   is turned in a shell that's folded flat on itself along an edge, and the list says so.

In Mend (the M key), the drawing, the verdict and the lists are the copy's, and follow your choices.
New faces are green, and changed ones pink. **Changes** links each change to the source's lines, and
says why a hole is left. The file pane lists the **Source** or the **Copy**. To strike a face out,
pick it and press **Strike out** on the drawing or the X key, or press the button on its line. That
button puts it back too, as does **Put back** in the list. Your choices last until you open another
file. If the copy's bytes would be the source's, there's nothing to save.

The copy has the source's format, and `chapel.obj` is saved as `chapel-mended.obj`.

- Every line that needn't change is kept byte for byte, with its ending. Unused points stay.
- A removed face's lines are deleted. OFF's count of faces is corrected.
- A fill goes in the part that has the last of the faces along its rim. It's written after that
  part's last face, or later if its points come later, with the file's line endings.
- A changed face keeps its place, comment and color. Its corners keep their texture and normal
  numbers, unless it gains a corner, when they all lose them.

## Limits

These can mislead you. The rules under Decisions give their own limits.

- **A stray point isn't flagged.** A corner with a height of -9999, or left at `0 0 0` on the map,
  can give "Watertight" with a huge volume.
- **Points that no face uses aren't mentioned.** A file that's cut off before a part's faces can be
  "Watertight" without that part. So can two files that are run together, once they're mended.
- **Points that carry their own numbers** are only refused if those count up by one from 0 or 1.
  Otherwise the numbers are read as coordinates, and the volume is wrong.
- **A thin solid that lacks a face can be called a loose sheet,** as can a low roof with no
  underside. That's when its faces are under 1% larger than the gap. Mend doesn't fill it.
- **A flat sheet with an opening is listed as two holes.** Mend leaves both.
- **A solid that just fills a hollow** is a "Solid inside another", so there's no total, and both
  parts are marked as sharing space.
- **A party wall that's cut into triangles isn't removed,** so joining leaves the copy not closed.
  Its sides also have to have the same corners.
- **A part that's wholly inside out, within another,** is taken for a hollow and comes off the
  total.
- **Where parts share space, a hollow can be taken off the wrong one,** so their figures can be off.
  If one of them isn't closed, the other isn't even marked.
- **A hollow that has a gap isn't taken off** the part round it, and that figure isn't marked.
- **A sound part can have "Has a defect" for another's fault.** That's when its hollow also lies in
  a part with a reversed face, or when it has the faces of a hollow in another part's open walls.
- **A `#` in a name begins a comment,** so `o Unit #1` and `o Unit #2` are one part, with their
  volumes added.
- **Thousands of defects are slow.** Each pair of shells that overlap is one, so 300 boxes at one
  spot can take 18 s to open. A tangle of 19,200 loose faces took 9 s.

## The rules, and what's proved

These are proved for every mesh, starting from the faces that were read from the file.

1. **A shell is closed only when every edge belongs to exactly two faces.** Those are counted over
   the whole mesh. A shell whose edges all have two faces, each running along it once, is always
   called closed.
2. **A shell has a volume just when it's closed and its faces agree in direction,** which means
   that each edge is run along once each way.
3. **Each face is in just one shell, once,** unless joining has left it with no sides. A shell shares
   no edge with the rest of the mesh, and can't be split into pieces that share none.
4. **A building is watertight just when it has a shell, every shell has a volume, and no defect is
   listed,** apart from notes on joined seams and on faces that joining has shrunk away. So every
   edge has two faces that agree in direction. A line that was left out always counts against it.
5. **The total is the sum of the shells' volumes, each added once,** where a hollow's is negative.
   It's more than zero, which is checked for every building: a total that isn't becomes a defect.
6. **Treating nearby points as one ("joining") is optional.** Without it, the faces that are judged
   have just the corners that were read, whatever the distance is set to.
7. **Joining moves no point further than that distance.** The point that stands in for it never has
   a stand-in of its own, so a row of close points can't shrink into one.
8. **The joined faces are the file's own, with those stand-ins for their corners.** Each keeps its
   sides in order and direction, and loses only those whose two ends have become one point. It
   shrinks away just when fewer than three different points are left.
9. **The headline says "Watertight" by itself only if no point was treated as another.** Otherwise a
   watertight building is "Watertight once joined". The count of those points is exact.

These are proved of Mend, for every file and every choice.

10. **The copy's verdict, total and defects are just what opening its bytes gives,** at the same
    distance with joining off. That the page shows those findings and saves those bytes is tested.
11. **The copy has the source's points, in the same order, with the same numbers and coordinates.**
    That's checked for every copy, and one that fails isn't offered. That a copy is offered, and
    that the points' lines keep their bytes, are only tested.
12. **A file that's judged watertight has nothing to mend,** with joining off and nothing struck
    out, because the steps are then skipped.

These are proved of Parts, starting from the `o` line that each face was found to be under.

13. **Each face that's in a shell is counted in just one part, once,** whenever parts are listed.
    They're listed just when two such faces are under different names.
14. **A part has a volume only if it's made of whole shells that have volumes.** A figure of zero or
    less is never given, which is checked for every part.

This is proved of the search for faces that cut through each other.

15. **It's only marked as cut short once it has blamed a face,** and then it gives a defect that's
    marked too. By rule 4, a listed defect denies the total. That the search stops early in no other
    way, and that its defect reaches the list, are only tested.

**No volume is proved to be the right number,** whether it's a shell's, a part's or a mended copy's.
Nor is it proved that a sound building or part gets one, or that Mend's changes are the right ones.
Those are only tested, and the limits on this page are cases where they go wrong.

**The source is never altered,** by Mend or anything else. The compiler sees to that: an opened
file's fields are read-only. It's proved that its bytes are kept as they came, and that the lines
that are shown are those of its text, less their endings (LF, CR LF or CR) and up to two byte order
marks at the start. In those lines, any bytes that aren't UTF-8 have been replaced.

The main claims are in site/src, in rules/model.stet, rules/twins.stet, defects/report.stet,
reading/statements.stet, wording/verdict_words.stet, mending/mend.stet, parts/parts.stet,
rules/hunt.stet and defects/cuts.stet. They have their own definitions of a note, a distance and a
line, so a slip in the code's can't change them. They assume the claims of Stet's libraries, and
don't say that the code never panics.

Everything else is only tested:

- turning lines into points and faces, and which files and lines are refused;
- every length and area that's shown;
- finding all the nearby points, since rule 7 would hold if none were found;
- finding the defects, and finding none in a sound building: tracing rims, telling seams from gaps,
  which faces are reversed and which shells are hollows;
- finding faces that cut through each other and shells that overlap, and letting those that only
  touch pass. Rule 4 denies a total once one is listed, but would hold if none were found;
- that a tangled file is quick, and has no total when its shells aren't all compared;
- that a picked defect is shown from outside, and that picking a hole that's in view never hides it;
- each defect's lines, the drawing, and that the page and the saved report show the findings that
  the switch and the distance ask for;
- reading the parts' names, and listing each part under its own name and in the right order;
- which hollows are taken off a part, which defects count against it, and whether it's marked as
  sharing space;
- that naming parts changes no verdict, total, shell or defect;
- which part a fill goes in, and where it's written;
- what each of Mend's six steps does, how the copy's lines are written, and that the others keep
  their bytes.

Shells, nearby points and bad edges are compared with slow, plain versions on generated meshes.
Buildings are carved at random from a block of rooms, damaged, and written as files, and their
verdicts, volumes and lines are checked by counting rooms, as is whether a box lies inside one and
whether two overlap. Shells that cut through themselves are grown from rooms, roofs and outlines.
Both kinds are also turned every way and rounded to the millimeter on the map. The page's figures
are compared with answers that were worked out by hand. Defects are picked in generated buildings,
and judged by the pixels that are painted. Mend has to bring damaged buildings back to what their
rooms hold, in files with mixed endings and comments that aren't UTF-8, and to fill generated floors
under just the plots that are built on. Rows of such buildings are named at random, and each part
has to hold what its rooms hold unless it's damaged, and again once its holes are filled.
Terraces, inner rooms and uneven courtyards are drawn at random too, and checked against the space
under their roofs, their faces' areas and their rims' heights.

## Decisions

- Coordinates are read as meters, and Z is up unless you say that Y is.
- An open edge is a **seam** if another open edge lies on it, end to end, and their faces don't lie
  one on the other there, or if its own ends are nearby. Any other is a real gap: a **hole**, a
  **crack** with no width (a T-junction), the **free edge** of a flap, or the outline of a **loose
  sheet**. Nearby starts at 1 mm, and has 0.1% added for rounding. Each new file is first judged as
  it's written.
- **Two faces lie one on the other** at an edge if they leave it the same way, whichever way they
  point: within 6°, and no more than 4 mm apart where the shorter one ends. A warped face counts as
  flat here, and one that's 2 mm wide or less lies on nothing. So two floorless houses with a wall
  in one place each have a hole. Such edges that go round nothing are a free edge. A shell is
  **folded** if two of its faces lie so along their edge.
- The limit is that faces which part by more still make a seam. So a floorless house with a
  floorless pyramid inside it, on the same corners, has no hole, and Mend with joining takes the
  pyramid off its volume. And joining pays no heed to folds: a floorless house and a lower copy that
  faces inward are "Watertight once joined", at what's between their roofs. Mend a terrace with
  joining off.
- Rims of one shell that lie inside another of its rims, in that plane to within 2 mm, make one hole
  with it. The area and the hatching are what's between them. They stay apart if any face, of any
  shell, lies between them or goes through the plane there. Shells that a seam joins count as one
  here, and a rim inside a courtyard's begins a hole of its own.
- Nearness isn't passed along, so two points 0.2 mm apart are left unjoined at 1 mm if an earlier
  point takes only one of them.
- A gap between duplicate points that are beyond the distance is a hole, however thin. A face that's
  missing beside an overused edge leaves no whole rim, so it's listed as a free edge.
- A file is refused if its points seem to carry their own numbers: it has three or more point lines,
  each has just four numbers, and the first numbers count up by one from 0 or 1. Otherwise whatever
  follows a point's three coordinates is taken for a weight or a color.
- OBJ lines that bound nothing are passed over: textures, normals, materials, loose lines and
  points, and hints such as `lod` and `bevel`. Curved surfaces and unknown words are lines left out.
- A `#` begins a comment unless it follows a dot, so `1.#QNAN` isn't read as 1. A defect is linked
  to every line of a point or a face that goes on after a backslash.
- Faces that touch only at a corner are in different shells. Solids that share an edge are one
  shell, which isn't closed.
- A face that runs out along an edge and back, as some exporters do to reach a courtyard, isn't two
  faces. So its shell isn't closed, and the page says why.
- In a closed shell that isn't inside another, the reversed faces are those that point inward, even
  if they're the majority. In an open one it's a best guess, and faces that all agree aren't blamed.
  Directions aren't compared across a seam or an overused edge, so mending one may reveal more.
- **Inside another shell, a closed shell whose faces disagree** is a solid if more than half of its
  area points outward, and otherwise a hollow. The faces that go against that are the reversed ones.
  A lead of up to 0.1% of the area is put down to rounding, and in Mend a fill's area counts too.
- The limit is that a room with half of its area reversed, or more, is taken for a hollow. Mend then
  takes it off the total, and makes a solid of any hollow within it. A hollow that's mostly reversed
  becomes a "Solid inside another".
- A shell that's inside out has its own volume, but is a defect. One that faces inward inside
  another is a hollow, and is taken off the total. One that faces outward there is a defect.
- A shell is inside another if no part of it is outside. It may touch the other's walls, to within
  2 mm. One that fills the same space is a second copy if it faces the same way, and is never a
  hollow.
- Before a closed shell's faces are blamed, it's also tried against all the open pieces together, so
  that seams in the walls round a hollow don't make it look inside out. Large gaps in those walls,
  or loose faces within them, can still mislead it.
- There's a total volume only when there are no defects. A line that couldn't be read is one.
- **Shells overlap** where two that have volumes share space, and neither is inside the other. Each
  keeps its own volume. A face reaches into a shell if part of it is inside and more than 2 mm from
  that shell's faces, or if an edge goes right through one. If two near copies each stick out and no
  face reaches in, all their faces are linked.
- Hollows that only touch, but would leave a total of zero or less, are **More hollow than solid**.
- **Faces cut through each other** where a shell that has a volume passes through itself, or a
  face's own edges cross. The faces that cross are linked, and the shell's figure is marked as not
  to be trusted. It has passed through itself if some space is wrapped twice or the wrong way round
  and has room for a ball 2 mm across, or if an edge goes over 2 mm through a face. So a blade or a
  tip that's thinner than 2 mm can be missed, here or in another shell, but only if it has corners
  just where it goes through.
- Touching is no defect, nor is reaching through by 2 mm or less. Within a few millimeters of a
  corner, up to 4 mm may pass as touching. So do two plates of 4 mm or less that lie in one plane.
- Those two searches make a large sound file take up to about twice as long to open. Round or zigzag
  walls with thousands of corners can take up to four times as long, and a floor that's written as a
  fan of 10,000 slivers took 9 s.
- **A search can be cut short once a shell is known to cut through itself,** if it then runs long.
  The defect and the saved report say that some faces or overlaps may be missing. A file whose faces
  make up to 1,200 triangles is always searched in full, and so is a sound shell. A tangled file of
  one shell or a few took up to about twice as long as a sound one, which was 6 s for 120,000 faces.
- When it's their overlaps that run long, such shells are compared with no more others. A hollow in
  one, or in walls with seams, may then be listed as inside out, and a part that one reaches into
  may be unmarked. Mend then turns no shell that may be a hollow.
- **A warped face is judged as it's drawn,** which is as flat triangles between its corners. Warping
  is no defect, but those triangles can cut a face that a smooth one would miss, or the other way
  round. That can happen in a thin warped roof, or where two parts share a warped wall. Write such a
  face as triangles to settle its shape. A shell's volume still takes it as a fan round its middle.
- **A picked hole is shown from outside,** with its hatching in view and its pin unfaded. Outside
  is wherever a line of sight gets in through the hole without meeting a face or another gap first,
  so reversed faces don't mislead it. The view stays above the ground if it can, unless the hole
  faces down, and moves in on a narrow hole. If the pin's own place is covered or cramped, it
  stands on an open part of the hole until you let go.
- **A hole with no such line of sight is shown from any side that it can be seen from.** The limit
  is that about 2,000 directions are tried, from 1° to 10° apart, so a view through a narrow chink
  can be missed. If none shows the hole, the drawing stays put when some of its hatching is already
  in view. Otherwise it faces the hole's side that's away from the building's middle, and the pin
  stays faded. **Take apart** may uncover it.
- **Any other defect that's picked is shown in the same way,** with part of it in plain view and its
  pin unfaded, and within the same limit. If its faces are all covered, the pin stands on their
  edges. An edge at the bottom of a slit that's sharper than about 35° counts as a chink.
- A point's number moves to wherever no pin or other number covers it. If there's no such place
  nearby, it's written over them.

### In Parts

- Names are compared byte for byte, so case and inner spaces count, and two names that aren't UTF-8
  are different parts even if they look alike here. `o Unnamed` continues the unnamed part. A name
  that goes on after a backslash has one space there.
- A face that joining has shrunk away isn't counted, nor is a line that's left out.
- A hollow is taken off the part that it lies in, even if its faces are under another name. They're
  still counted under that name, and a part that has only hollows has no volume.
- A part's own defects are those of its shells, and any line that's left out under its `o` line. A
  point that can't be read counts only through the faces that name it.
- Parts that overlap, lie one inside another or are copies each keep their own figure, which is
  marked as sharing space. If that happens within one part, it has no volume.
- A shell that isn't closed takes nothing off the part round it, and doesn't mark it.
- A shell that's inside out is a defect, so its part has no volume, though Shells gives it a figure.
- Joining, or Mend's removal of a party wall, can make one shell of two parts that touch. Neither
  then has a volume, as with the chapel's tower and spire.

### In Mend

- "Still has three faces" means three or more, and all repeats are judged before any party wall
  goes. So party walls that meet at an edge go together.
- Only direction tells a party wall from a shared floor. So a party wall with one side reversed
  stays until you strike it out, and a shared floor with one copy reversed goes. The inner solid is
  then taken off the volume, unless it has a wall that's folded on the outer one's.
- A crack that opens into a hole is closed too, so that the fill has no spike. A face whose every
  edge is cracked is a loose sheet over a hole: the hole is filled, and the sheet stays.
- A rim is flat if no corner is over 2 mm from the plane through its middle. So one corner of a
  rectangle can be 8 mm from the plane of the other three.
- A fill round courtyards is cut into a few faces, two for one plain courtyard. It leaves them open
  even if the block stands on another shell.
- **A rim lies inside another** if, seen square on to the outer one, none of it is outside and it
  doesn't just run along that rim. Every corner has to be within 1 m of the outer one's plane.
  Shells that a seam joins count as one.
- The limit is that a courtyard whose walls stop over 1 m from the floor is taken for a light well.
  It's floored over, as is one whose walls are another shell, so untick both fills. And some rims
  are left that could be filled, such as a gap in the top of a low, floorless slab, or the foot of a
  tower that's joined to the block and stands in its courtyard.
- An unticked fill is known by its rims' points. If a later choice changes those, it's a new fill.
- A shell that faces inward isn't turned if it may be a hollow, and the list says so. That's when
  it stands within walls that have a large gap, or that are there twice. A solid inside another is
  never made a hollow, so a hollow whose faces are all reversed stays a defect.
- A part's "last face" is its last face line in the source, even if that's removed. A new face takes
  the ending of the line before it. If that's the file's last, and ends in a backslash, a blank line
  goes between them. OFF's count of edges is left as it is.
- If a fill's last point comes later and under another name, the fill goes just before the next `o`
  line or at the end of the file, under a copy of its own part's `o` line. So no other face changes
  its part or its group. That goes for a file with one part too, so that its copy still has one.
- A corner that stays keeps its number as written, even a negative one. A changed face drops any
  corner that only repeats the one before it.
- The copy's defects give the copy's line numbers, as they would on opening it.
- There's no copy if no face would be left, or if it wouldn't read back as meant, as when deleting
  the first line would bring a stray byte order mark to the start of the file.
- A copy that grows past 5 MB can be saved, but the page warns that it can't open it again.
- Each choice works the copy out afresh. That takes up to about twice as long as opening the file,
  which was 5 to 10 s for files of over 4 MB, and 15 s for a floor with 3,600 courtyards.

## The code

In site/src, reading/ parses files, rules/ has edges, shells, volumes, nesting and crossings,
defects/ finds what's wrong, parts/ adds up the named parts, mending/ has Mend's steps, writing/
edits a file's bytes, wording/ puts things into words, and drawing/ is a small depth-buffer
renderer. None of those has a var or a view. The state is in the files at the top, and the views are
in views/.

The page uses Stet's look, panes, data table, gestures, zoom buttons, uploads, icons, menus, tabs,
dialog and shortcuts. It leaves these:

- extra/code_view marks one range of lines. A defect's lines are scattered, and each line here needs
  its own button, point number and pins.
- extra/diff_view compares two texts. Mend's changes are listed by their reasons, and its lines need
  the same buttons and pins.
- extra/zoomable's frame pans a flat picture, and here a drag has to turn a solid.
- Toasts are easy to miss. A refused file gets a banner across the page, since the verdict below it
  is still about the last building.
- Tooltips have little to add, since on a wide screen the page's own controls have words on them.
