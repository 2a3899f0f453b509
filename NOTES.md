# Notes

## Open questions
None.

## Rules that must always hold
1. If I'm told that variables are independent, no path between them is open.
2. If I'm told that they may be dependent, I'm shown a path that's open under the set that I gave.
3. An adjustment that's offered or accepted blocks every path that enters the cause from behind.
4. It includes nothing that the cause affects, and nothing that I haven't measured.
5. No member can be dropped from a suggested adjustment, apart from those that I required. That goes
   for the cheapest set too, even if the member costs 0.
6. I'm only told that it's impossible if no set works: none is valid and meets my conditions.
7. A loop of arrows, or a name that the diagram doesn't have, is refused and never guessed at.
8. A diagram has just the arrows, variables and unmeasured variables that I gave, and an answer shows
   them with my names and directions.
9. A listing has every path that I asked for, once, and no other. `independent_of` leaves nothing out.
10. No input makes a call panic or run forever.
11. Every set that I'm offered has all that I required, and nothing that I ruled out.
12. The alternatives are exactly the minimal sets, each once.
13. No set that works costs less than the one that I'm told is cheapest.
14. A `#` that touches an unquoted name never shortens that name or hides my arrows. The text is refused.
15. A printed path or loop reads back as itself or is refused, and is never read as another.

## Other rules
- Names are compared exactly, so `age` and `Age` are two variables, and so are two encodings of `ö`.
  Lists of names come back sorted by their bytes.
- A question that gives a variable two roles is refused. The cause, the effect, the required variables
  and the ruled-out ones are four roles. Having a cost isn't one.
- An arrow that's drawn twice counts once, and so does a name that's repeated in one list.
- A name that's listed as unmeasured has to appear elsewhere in the diagram, so that a misspelling
  can't leave the real variable measured.
- If the arrows form several loops, the refusal shows one of them, which may not be the shortest.
- A line ends with LF, CR or CR LF. Unicode's other line breaks, such as U+2028, are refused outside
  quotes, even in a comment.
- A quoted name can't be empty, or hold a double quote, LF or CR. `Diagram.new` takes any name.
- The white space that can't begin or end a quoted name is Unicode's White_Space. The refusal points at
  the space, since it may be invisible. Invisible characters other than U+200B and U+FEFF are kept.
- A path or a loop prints as it would be written in a diagram, with quotes around a name that needs
  them. A double quote inside a name is printed twice.
- If either side of a question is empty, the verdict is independent.
- Being unmeasured only keeps a variable out of adjustment sets. It can still be given in any other
  question, and can be the cause or the effect.
- An adjustment is for the total effect of one cause on one effect.
- A proposed set is refused for any member that the cause affects, even one that would do no harm,
  such as `side` in `side <- x -> y`.
- A proposed set's flaws are reported one at a time: an affected member first, then an open path, and
  then an unmeasured member.
- Among minimal sets, the suggestion leans toward variables that are nearer the effect.
- A required variable is held fixed like any member, so it can open a path that others must block.
- Requiring a variable that the cause affects, or one that's unmeasured, is refused. Ruling it out, or
  giving it a cost, is allowed.
- A question's mistakes are reported one at a time: an unknown name or two roles first, then a required
  variable that's affected, and then one that's unmeasured. The costs and their names are checked last,
  in order. A bad cost is refused even if no set works, or its variable can't be a member.
- If no set works, the set that's shown has the required variables, and each ancestor of those, the
  cause or the effect that could be adjusted for and isn't ruled out.
- The order of the alternatives doesn't depend on the order of the arrows or names that were given.
- A cost is from 0 to 1,000,000,000, and is 1 if it's left out. One that's given twice counts once, and
  two different ones are refused, even if one is 0. A total counts the required members, and can be 0
  for a set that isn't empty.
- Costing 0 doesn't make a variable usable, if it's unmeasured, ruled out or affected by the cause.
- Among equally cheap alternatives, the cheapest is the one nearest the effect: given it and the cause,
  the effect is independent of the others' remaining members. A set with a spare member that costs 0
  isn't an alternative, so it doesn't take part in a tie.
- With 1,000 variables and 3,000 arrows, the cheapest and the first ten alternatives each take under
  two seconds. Listing very long paths may be slow.
