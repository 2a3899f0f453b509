# causal
This Stet package tells an analyst which variables to adjust for when estimating an effect.

Suppose that people who exercise have healthier hearts. Exercise may be the reason, but the young also
exercise more and have healthier hearts anyway. To get the effect of exercise itself, you compare
people of the same age, which is called *adjusting* for age. Adjusting for everything that you have
isn't safe, though. If exercise helps by lowering weight, then adjusting for weight hides a part of
the effect, and adjusting for some other variables creates a bias that wasn't there.

So you write down what you believe causes what, as a diagram of arrows, and the package finds a set of
measured variables to adjust for, or shows why none will do. It can also check a set of your own, find
the cheapest one, and say which variables are independent given others. It never sees your data, so its
answers are only as good as your diagram.

## From a diagram to a set to adjust for
Make a program, and add this package to it:
```sh
stet new study tool empty
cd study
stet add PATH_TO_THIS_FOLDER local/causal
```
Put this in src/main.stet:
```stet
import local/causal { Diagram }

fn main() {
  diagram = Diagram.parse("""
    Exercise -> Weight -> Heart
    Exercise <- Age -> Heart
    Exercise <- Income -> Diet -> Heart
    unmeasured: Income
    """)

  match diagram.find_adjustment("Exercise", "Heart") {
    :minimal(names) => Console.print("adjust for {names.join(", ")}")
    :impossible(obstacle) => Console.print("no set works, because of {obstacle.path}")
  }
}
```
Then `stet run src/main.stet` prints:
```text
adjust for Age, Diet
```
Age affects both exercise and the heart, so it's in the set. Income does too, but nobody measured it,
so Diet stands in for it. Weight is left out, because it's one of the ways in which exercise works. If
Diet were unmeasured as well, the program would print
`no set works, because of Exercise <- Income -> Diet -> Heart`.

There's a longer example in this folder, which you can run with `stet run demo/main.stet`.

## Writing a diagram
An arrow points from a cause to something that it directly affects, and can be written either way round.
```text
# A comment runs to the end of its line.
Exercise <- Age -> "Heart disease"
Exercise -> Weight; Genes -> Weight
Eye_color
unmeasured: Genes, Age
```
Each line, or part between semicolons, is a chain of arrows, a variable by itself, or a list of
unmeasured variables. A name has letters or digits in any script, `_` and `.`. Put any other name in
double quotes. For a hidden common cause, give it a name and list it as unmeasured. An unmeasured name
has to appear elsewhere in the diagram too. Each new spelling of a name is a new variable, so look over
`variables()` for mistakes.

These slips would change the answer, so they're refused, with the line, the column and what to write:
- **A `#` that touches a name.** Outside quotes and comments, a `#` is refused if the character directly
  before or after it is one that an unquoted name can have. Any other `#` starts a comment. So write
  `"Site#"`, `"#children"` and `"Visit #1"` in quotes, and `b # note` with both of its spaces.
- **A variable by itself straight after a list of unmeasured ones,** whatever semicolons, line breaks or
  comments come between. For `unmeasured: u; v`, write `unmeasured: u, v`, or begin a second list. If v is
  measured, move it to the top. A variable can be by itself anywhere else.
- **The word `unmeasured` anywhere but at the start of a list, with its colon,** such as a heading on a
  line of its own. In quotes it's an ordinary name, which never begins a list, so a path or a loop
  prints it in quotes.
- **A space at either end of a quoted name,** as in `"Age "`. That's white space of any kind, a zero-width
  space (U+200B) or a byte order mark (U+FEFF). `Diagram.new` still takes any name. A path or a loop
  prints such a name exactly, and that text is refused if it's read back.

Not every slip can be caught. Each of these is accepted, and can change the answer:
- Names are compared exactly, so two encodings of a name are two variables, even if they look the same.
  For example, `ö` can be one character, or an `o` and a combining mark.
- `# of visits -> x` is a comment, as are `##children -> x` and the end of `x <- Visit # 1 -> y`. Put
  such a name in quotes.
- A name can end with a period, as `Weight..kg.` does. So `y.` is an ordinary name, and `Age -> y.` has no
  arrow into y.
- `Unmeasured` is an ordinary name too. As a heading, it leaves the names under it measured.

## The rule behind the answers
A *path* goes from one variable to another along arrows, whichever way they point, and repeats no
variable. It's *open*, and can make its two ends associated, unless a variable on the way blocks it.
A variable blocks a path when it's held fixed, as it is when you adjust for it or ask about others
*given* it. Where two arrowheads meet, as in `a -> m <- b`, it's the other way around: m blocks the path
until m or something that m affects is held fixed. Two variables are *independent* if no path between
them is open. This rule is called d-separation.

A *back door* is a path from the cause to the effect that enters the cause from behind, such as
`Exercise <- Age -> Heart`. An open one biases the estimate. A set is a *valid adjustment*, for the
total effect of one cause on one effect, if it blocks every back door and has nothing that's
unmeasured or that the cause affects.

## The calls
| Call | What it does |
|-|-|
| `Diagram.parse(text)` | Reads a diagram from text. |
| `Diagram.new(arrows, unmeasured, variables)` | Builds one from (cause, effect) pairs. The last two lists can be left out. |
| `variables()`, `arrows()`, `unmeasured()` | Return what the diagram holds. |
| `independence(left, right, given)` | Returns `:independent`, or `:possibly_dependent` with a shortest open path. |
| `independent_of(names, given)` | Returns every other variable that's independent of these. |
| `open_paths(start, end, given)` | Iterates over the open paths, shortest first. |
| `open_back_doors(cause, effect, given)` | Does the same for just the back doors. |
| `check_adjustment(cause, effect, members)` | Returns `:valid`, or why not: `:affected(name)`, `:leaves_open(path)` or `:unmeasured(name)`. |
| `find_adjustment(cause, effect, required, ruled_out)` | Suggests a set as `:minimal(names)`, or returns `:impossible` with a path that shows why. |
| `minimal_adjustments(cause, effect, required, ruled_out)` | Iterates over the alternatives, which are all the minimal sets. |
| `cheapest_adjustment(cause, effect, required, ruled_out, costs)` | Returns `:found(names, total)`, or `:impossible`. |

A call fails with a `Problem` if the arrows form a loop, a name isn't in the diagram, a question gives
a variable two roles, a condition or a cost is refused, or a text can't be read.

This asks whether rain says anything about the sprinkler, once you know that the grass is wet:
```stet
import local/causal { Diagram }

fn main() {
  diagram = Diagram.parse("Rain -> Wet <- Sprinkler")

  // Prints "may be dependent: Rain -> Wet <- Sprinkler".
  match diagram.independence(["Rain"], ["Sprinkler"], given: ["Wet"]) {
    :independent => Console.print("independent")
    :possibly_dependent(path) => Console.print("may be dependent: {path}")
  }
}
```

## Choosing among adjustments
`find_adjustment`, `minimal_adjustments` and `cheapest_adjustment` take two conditions, which can be
left out. A set *works* if it's a valid adjustment, has every variable in `required`, and has none in
`ruled_out`. It's *minimal* if it works and no members can be dropped, required ones aside, though a
different set may be smaller. The minimal sets are the *alternatives*.

If your study was restricted on some variable, require it. It's held fixed like any member, so it can
open a path that the others must block. Requiring a variable that the cause affects, or one that's
unmeasured, is refused.

```stet
import local/causal { Diagram }

fn main() {
  diagram = Diagram.parse("x <- a -> m <- b -> y; x -> y")

  // Prints "b, m" and "a, m".
  for names in diagram.minimal_adjustments("x", "y", required: ["m"]).first_items(10) {
    Console.print(names.join(", "))
  }

  // Prints "a, m costs 2".
  match diagram.cheapest_adjustment("x", "y", required: ["m"], costs: [("b", 5)]) {
    :found(names, total) => Console.print("{names.join(", ")} costs {total}")
    :impossible(obstacle) => Console.print("no set works, because of {obstacle.path}")
  }
}
```
If nothing needs adjusting there's one alternative, the empty set, and if no set works there are none.

A cost is a whole number from 0 to 1,000,000,000. Enter 0 for a variable that's already on file. One
without a cost costs 1, so with no costs you get a smallest set. Any of the diagram's variables can
have a cost, so one price list serves every question, but costing 0 doesn't make one usable if it's
unmeasured, ruled out or affected by the cause. The total counts the required members.

The cheapest set is always one of the alternatives, so a variable that isn't needed is left out even if
it costs 0. Require it if you want it anyway. Of equally cheap alternatives you get the one nearest the
effect.

## Listings, time and memory
There can be exponentially many open paths or alternatives, so the calls that iterate over them return
a *listing*, which finds them one at a time. Take `.first_items(10)` of one, or `.list()` if the diagram
is small. A second `first_items` on a listing returns the same items, so it can't be used for paging.
To move on, keep the listing in a `var` and call `next`.

A verdict, a check or a suggestion takes time in proportion to the diagram's size. Each path in a
listing costs up to a search for each of its variables, so very long paths are slow: ten with 1,000
arrows each took 0.2 s, and ten with 10,000 took about 15 s.

With 1,000 variables and 3,000 arrows, the slowest diagrams that we tried took 0.04 s for the cheapest
set and 0.13 s for ten alternatives. Either can take quadratic time on far larger ones. Finding that a
set of 10,000 members had no alternative took 0.4 s, and the cheapest set took 3 s where there were
back doors of 3,000 different lengths.

A listing of alternatives grows in memory as it goes. Listing them all for a back door that's one chain
took 13 MB at 1,000 variables, and 1.2 GB at 20,000.

## What's proved
Stet's compiler proves what's listed here for every diagram and question, assuming the claims of
Stet's own libraries. The claims are on the calls in causal.stet, in terms of the names that you gave.
core/meaning.stet defines a path, when one is open, a valid adjustment, and when a set works, is
minimal or is cheapest.

Reading a text is only tested. If a text isn't read as you meant it, the answers are about a different
diagram, so look over `variables()`, `arrows()` and `unmeasured()`.

For a listing of paths or sets, the proofs cover `next` and `first_items`, which only returns fewer
than you asked for if those are all that are left. The other ways to go through one, such as
`.list()`, are Stet's own loops over `next`.

**The diagram**
- It has exactly the variables, arrows and unmeasured variables that `Diagram.new` was given, and
  `variables()`, `arrows()` and `unmeasured()` return just those.
- `Diagram.new` refuses a loop of arrows or an unknown unmeasured name, and nothing else. The loop
  that it shows is really there. `Diagram.parse` does all the same with what it has read.

**Every question**
- It's refused exactly when it has an unknown name, gives a variable two roles, requires one that's
  unmeasured or that the cause affects, or has a cost that's out of range or two different costs for
  one variable. The refusal names such a variable, and its reason is true.
- Each path in an answer repeats no variable, and shows each arrow the way that it was drawn.

**Independence**
- A verdict of possible dependence comes with a path between the two sides that's open under the
  given set. After a verdict of independence, no such path exists.
- `independent_of` returns exactly the other variables that aren't given and that no open path reaches.

**Listings**
- `open_paths` lists every open path between its two variables, once each, and nothing else.
- `open_back_doors` does the same for the open paths that enter the cause from behind. So if it's
  empty, the given set blocks them all. That isn't yet a valid adjustment, since the set may have
  something that the cause affects: `check_adjustment` decides that.

**Adjustment**
- A proposed set is `:valid` exactly when it blocks every path that enters the cause from behind, and
  has nothing that's unmeasured or that the cause affects. Otherwise you get a true reason: an affected
  member if there is one, or else an open path, or else an unmeasured member.
- A suggested set works: it's valid, has all that's required and has nothing that's ruled out. It's
  minimal too: if any of its members are dropped, required ones aside, one of those paths is open.
- `minimal_adjustments` lists every minimal set, once each, and nothing else.
- The cheapest set works and is minimal, its total is the sum of its members' costs, and no set that
  works costs less.
- Of equally cheap alternatives, you get the one nearest the effect. That is, once your set and the
  cause are held fixed, the effect is independent of anything else in those alternatives.
- `:impossible` is only returned if no set works. It comes with a set, and a path that enters the cause
  from behind and is open under that set.
- That set is exactly the required variables, and each ancestor of those, the cause or the effect that
  could be a member. A variable can't be one if it's the cause, the effect, affected by the cause,
  unmeasured or ruled out.

**Panics and endless loops**
- Each of the package's calls ends without a panic, if memory doesn't run out. Your own code can
  still panic, by passing `first_items` a negative count, or by building an `OpenPath` that doesn't
  have one more variable than directions.
- To rely on this in your own proofs, write `claim never panics` on the function that makes the
  calls. A `must not panic` line in your file is rejected.

## What's only tested
These hold for the cases that the tests try, but nothing proves them:
- That reading a text keeps every variable, arrow, direction and unmeasured name, and which texts
  are refused. Random diagrams are written out with odd names, chains, comments and spacing, and
  read back. Every character is tried in a comment, beside a `#`, and at the start, middle and end of
  a name, with quotes and without.
- That a path is a shortest one, and that a listing comes shortest first.
- That lists of names or arrows are sorted and have no repeats.
- Which minimal set is suggested.
- That the alternatives' order doesn't depend on the order of the arrows or names that you gave.
- Which mistake is reported, if a text or a question has several.
- That a second `first_items` returns the same items.
- How paths and problems print. Paths and loops with odd names are printed and read back.
- That calls are quick. test/choosing.stet times the cheapest set and ten alternatives with 1,000
  variables and 3,000 arrows, in several shapes and with several price lists, with and without costs
  of 0. test/large.stet has diagrams of up to 400,000 variables, but none of the slow cases that are
  described above.

The tests also compare answers with a model that lists and judges every path and every set. They try
every way to draw arrows among five variables, and random diagrams of up to ten.

## Where things are
| Path | What's there |
|-|-|
| causal.stet | This has the public types and calls, and their claims. |
| core/meaning.stet | This defines the terms that those claims use. It's never run, and is kept apart from the searches that it judges. |
| core/notation.stet | This reads a diagram's text. |
| core/numbering.stet | This checks a question, and turns names into numbered nodes and back. |
| The rest of core/ | These are the graph and its searches, which work on the numbers. |
| core/proofs/ | These are the lemmas for the files of the same names in core/. cuts.stet has sides.stet and nearness.stet. |
| proofs/ | Stet saves its longer proofs here, so as not to search for them again. |
| tests/ | These are the tests, in a file for each job. tests/support/ has the slow model and other helpers. |
| test/ | These are scripts that time the calls on large diagrams. |
| demo/ | This is a program that uses the package. |

There's both a tests/ and a test/ because Stet gives each its own job. `stet test` runs the tests in a
sandbox where time is simulated, so they can't time anything. `stet test --scripts` also builds each
script in test/, and runs it as a real program.

To check a change, run `stet prove --thorough`, and then `stet test --thorough --scripts`.
