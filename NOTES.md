# Notes

## Open questions
- **Should a proposed set be refused for any member that the cause affects?** SPEC.md asks that of
  suggestions, and doesn't say how proposals are judged. They're held to the same rule, the back-door
  criterion, though a few such sets would do no harm, such as `side` in `side <- x -> y`.
- **Does "any query" cover one that names a variable in two roles?** The rule is only defined for
  sets that don't overlap, so such a query is refused, with the variable's name.
- **Should two names that look the same be refused?** `ö` can be one character or two, and a diagram
  that mixes them has two variables, as it does for `age` and `Age`. A common cause that's split this
  way goes unnoticed, and the answer is that there's nothing to adjust for. Names are compared
  exactly, to match the caller's data. The alternative is to refuse a diagram that has such a pair.
- **Should an adjustment be refused if the cause or the effect is unmeasured?** A set is still
  suggested or accepted, though nobody could estimate the effect with it. SPEC.md only asks that the
  set's members are measured.
- **Do listings have to be quick for paths of thousands of arrows?** Their time can grow with the
  square of a path's length (README.md has timings). That suits diagrams that are drawn by hand, but
  a long generated time series would need a different method.

## Rules that must always hold
1. If I'm told that variables are independent, no path between them is open.
2. If I'm told that they may be dependent, I'm shown a path that's open under the set that I gave.
3. An adjustment that's suggested or accepted blocks every path that enters the cause from behind.
4. It includes nothing that the cause affects, and nothing that I haven't measured.
5. No member can be dropped from a suggested adjustment.
6. I'm only told that no adjustment exists if none does.
7. A loop of arrows, or a name that the diagram doesn't have, is refused and never guessed at.
8. A diagram has just the arrows, variables and unmeasured variables that I gave, and an answer shows
   them with my names and directions.
9. A listing has every path that I asked for, once, and no other. `independent_of` leaves nothing out.
10. No input makes a call panic or run forever.

## Other rules
- Names are compared exactly, so `age` and `Age` are two variables. Lists of names come back sorted by
  their bytes.
- An arrow that's drawn twice counts once, and so does a name that's repeated in one list.
- A name that's listed as unmeasured has to appear elsewhere in the diagram, so that a misspelling
  can't leave the real variable measured.
- If the arrows form several loops, the refusal shows one of them, which may not be the shortest.
- A line ends with LF, CR or CR LF. Unicode's other line breaks, such as U+2028, are refused outside
  quotes, even in a comment.
- A quoted name can't be empty, or hold a double quote, LF or CR. `Diagram.new` takes any name.
- A `#` that touches an unquoted name is refused if it could be a part of that name, as in `Visit#1`
  or `Visit# -> y`. After a space it always starts a comment, even in `Visit #1`.
- A path or a loop prints as it would be written in a diagram, with quotes around a name that needs
  them. A double quote inside a name is printed twice.
- If either side of a question is empty, the verdict is independent.
- Being unmeasured only keeps a variable out of adjustment sets. It can still be given in any other
  question, and can be the cause or the effect.
- An adjustment is for the total effect of one cause on one effect.
- A proposed set's flaws are reported one at a time: an affected member first, then an open path, and
  then an unmeasured member.
- Among minimal sets, the suggestion leans toward variables that are nearer the effect.
