# Notes

## Open questions
None.

## Rules that must always hold
1. If I'm told that variables are independent, no path between them is open. If I'm told that they may
   be dependent, I'm shown a path that's open under the set that I gave.
2. An adjustment that's offered or accepted blocks every path that enters the cause from behind, and
   has nothing that the cause affects or that I haven't measured. One that's offered also has all that
   I required, and nothing that I ruled out.
3. No member can be dropped from a set that I'm offered, apart from those that I required, even if the
   member costs 0.
4. No set that works costs less than the one that I'm told is cheapest.
5. I'm only told that it's impossible if no set works: none is valid and meets my conditions.
6. A listing has every path or minimal set that I asked for, once, and no other. `independent_of`
   leaves nothing out.
7. A loop of arrows, or a name that the diagram doesn't have, is refused and never guessed at.
8. A diagram has just the arrows, variables and unmeasured variables that I gave, and an answer shows
   them with my names and directions. So a `#` that touches an unquoted name is refused, and never
   shortens that name or hides my arrows.
9. A printed path or loop reads back as itself or is refused, and is never read as another.
10. No input makes a call panic or run forever.

## Other rules
**Diagrams and their text**
- An arrow that's drawn twice counts once, and so does a name that's repeated in one list.
- If the arrows form several loops, the refusal shows one of them, which may not be the shortest.
- A line ends with LF, CR or CR LF. Unicode's other line breaks, such as U+2028, are refused outside
  quotes, even in a comment.
- A quoted name can't be empty, or hold a double quote, LF or CR.
- The white space that can't begin or end a quoted name is Unicode's White_Space. The refusal points at
  the space, since it may be invisible. Invisible characters other than U+200B and U+FEFF are kept.
- A text with several mistakes gets one refusal. A mistake in its notation comes before a loop, and a
  loop comes before an unknown unmeasured name.

**Questions**
- The cause, the effect, the required variables and the ruled-out ones are four roles. Having a cost
  isn't one, and the same cost can be given twice.
- If either side of a question is empty, the verdict is independent.
- Being unmeasured only keeps a variable out of adjustment sets. It can still be given in any other
  question, and can be the cause or the effect.
- A variable can be ruled out even if it's unmeasured or the cause affects it.
- A question's mistakes are reported one at a time: an unknown name or two roles first, then a required
  variable that's affected, and then one that's unmeasured. The costs and their names are checked last,
  in order. A bad cost is refused even if no set works, or its variable can't be a member.

**Answers**
- Lists of names come back sorted by their bytes.
- A path or a loop prints as it would be written in a diagram, with quotes around a name that needs
  them. A double quote inside a name is printed twice.
- A proposed set is turned down even for an affected member that would do no harm, such as `side` in
  `side <- x -> y`.
- Among minimal sets, the suggestion leans toward variables that are nearer the effect.
- With 1,000 variables and 3,000 arrows, the cheapest set and the first ten alternatives each have to
  take under two seconds.
