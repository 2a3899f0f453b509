# Reviews

## 2027-01-07, of a5e2c9c
One bug, in reading a text. No question about a diagram that was read correctly got a wrong answer.

### Bug: a name at the end of a line silently loses its final `#`
Ask for the effect of x on y, with a common cause that's named `Site#`:

```text
x <- Site#
"Site#" -> y
x -> y
```
- **The right answer** is a refusal of line 1. NOTES.md says that "a `#` that touches an unquoted name
  is refused if it could be a part of that name", and `Site# -> y` is refused for that reason. With
  quotes on both lines, the suggestion is {`Site#`}.
- **The program** accepts the text, with the two variables `Site` and `Site#`. `find_adjustment` returns
  `:minimal([])`, and `check_adjustment` calls the empty set `:valid`, so the common cause is lost.
- **A user gets there by doing as they're told.** With no quotes at all, the only refusal is at line 2,
  column 5, and asks for quotes. Adding them there gives the text above. Spaces or ` # note` after
  `Site#` make no difference.
- **It can also get an unmeasured variable suggested.** For
  `x <- Bed -> z; x <- "Bed#" -> y; x -> y; unmeasured: Bed#`, the suggestion is {`Bed#`}, and `Bed` is
  the one that's unmeasured. The text should be refused. With quotes in the list, it's `:impossible`.

A test in core/notation.tests expects `a -> b#` to be accepted, as a `#` that "couldn't be a part" of
the name. It disagrees with NOTES.md here.

### For the owner to decide
Each of these follows the written rules or may be deliberate, but can hurt without a warning. All are
about the effect of x on y.
1. **Should a `#` that touches a name ever start a comment?** `x <- Visit# 1 -> y` and
   `x <- Order# of visits -> y` lose the arrow into y, so with `x -> y` on another line, there's nothing
   to adjust for. README.md only warns of `Visit #1`.
2. **Should `unmeasured: u; v` be refused?** The `;` ends the list, so v stays measured. In
   `x <- u -> a -> y; x <- v -> y; unmeasured: u; v`, the suggestion is {a, v}. A list that goes on to the
   next line without a comma does the same.
3. **Should a space at the edge of a quoted name be refused?** `x <- "Age "; Age -> y; x -> y` has
   nothing to adjust for. A zero-width space inside the quotes does the same.
4. **Three gaps that the owner has already accepted are still there.** `x <- Visit #1 -> y` and two
   encodings of `Größe` each hide a common cause, and a set is suggested for an unmeasured cause.

### What was tried
All of it went through a separate program that added the package as README.md says.
- **Answers.** Every question was compared with a new brute-force model on 20,000 random diagrams of up
  to 11 variables, with conditions, repeated arrows, shuffled text and five price lists each (among them
  all 0, only 0 and 1, and up to 1,000,000,000). That covered about 3,200 ties, and what's only tested:
  shortest paths, sorted lists, which set is suggested and the order of the alternatives. None differed.
  Nor did 360 cheapest totals, at up to 1,000 variables, from those of a separate maximum flow.
- **Refusals.** The edges of a cost's range, 0 with another cost, several mistakes in one question, empty
  lists, and over 40 odd texts, such as other tools' notations, curly quotes and invisible characters.
- **Speed.** With about 1,000 variables and up to about 3,000 arrows, in nine shapes with eleven price
  lists, and then in a search of 12,000 more diagrams for a slow one, the cheapest set took at most
  0.14 s. Ten alternatives took under 0.01 s. With 10,000 variables, the cheapest set took 8 s on a
  ladder with crossed rungs, and ten paths of 10,000 arrows took 7 s. README.md warns of both kinds.
  Questions with 400,000 required or ruled-out names took under a second.
- **The guide.** Its two examples print what it says, the demo runs, and `claim never panics` is proved
  in a caller.

## 2027-01-07, a second review, of 4aa720a
No new bug. The code is the same as above, and `Site#` still loses its `#`.

### For the owner to decide
Each of these follows the written rules, and none is refused. The first three are about the effect of
x on y, and each gives a harmful suggestion without a warning.
1. **Should `#children -> x` be a comment?** Counts are often named this way. With the lines
   `#children -> x`, `#children -> y` and `x -> y`, there's nothing to adjust for, and the empty set is
   `:valid`. `# of visits` does the same. Such a name is refused after an arrow, but not at the start of
   a line, and README.md only warns of `Visit #1`.
2. **Should `unmeasured` by itself be refused?** Write `x <- u -> y; x -> y`, then `unmeasured` as a
   heading with no colon, and `u` on the next line. The heading becomes a variable, u stays measured,
   and the suggestion is {u}. With the colon, it's refused. `unmeasured -> u` also leaves u measured, and
   for `x <- unmeasured -> y; x -> y` the suggestion is {`unmeasured`}.
3. **Should an unquoted name be able to end with a period?** `Age -> x; x -> y; Age -> y.` has both `y`
   and `y.`, and nothing to adjust for. `...` is a name too, so two chains that are each shortened with
   it are joined there.
4. **Should README.md say that a listing's memory grows?** It says that alternatives come one at a time,
   and only warns of time. On a back door that's a chain of 20,000 variables, just counting the 20,000
   alternatives, of one member each, took 1.2 GB and 6 s. At 40,000 it took 4.6 GB and 25 s. At 1,000
   it's under 15 MB.
5. **Should README.md say how to get the next ten?** A second `first_items(10)` on one listing returns
   the same ten, so a loop that pages until it gets none would never end. That's usual in Stet, and
   `stet check` warns of it, but the program builds. Calling `next` does move on.

### What was tried
All of it went through a separate program that added the package.
- **Reading.** About 25,000 random texts, many of them cut short, doubled or with a character added or
  lost, agreed with a separate reader that was written from README.md and NOTES.md, on what's read and
  on whether it's refused. Those with a `#` that touches a name were left out, for the bug above. About
  60 more were written by hand: headings, stray quotes, joined files, a word processor's arrows, and
  names in other scripts.
- **Middling diagrams.** On about 2,500 with 15 to 60 variables, both listings of paths were complete and
  shortest first, and each verdict's path was a shortest one, by a brute-force search. Shuffling the
  text didn't change the suggestion, the cheapest set or the order of the alternatives. It can change
  which of several equally short paths is shown, which isn't promised.
- **Listings in use.** They were resumed, copied partway, asked again after their end, and made by 200
  tasks from one diagram. Also tried: an empty diagram, names that are empty or hold a quote or a line
  break, rebuilding a diagram from what it returns, and the least and greatest Int as costs.
- **Speed.** Time series, grids, family trees and diagrams with hubs, of up to 50,000 variables, took at
  most 1.6 s for a question. At 1,000 variables, 300 diagrams that were built to make the flow undo its
  work, and a search that kept whatever was slower, found no cheapest set that took over 0.03 s.
- **Shipping.** `stet prove deps` and `stet release` pass in the caller, which doesn't get proofs/.
  Builds for JavaScript or other languages weren't tried.
