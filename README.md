# causal
A Stet package that reads a diagram of causes, decides which variables are independent given
others, and finds which to adjust for when estimating an effect.

It applies the rule of d-separation. A path carries association unless it passes through a variable
that's held fixed. Where two arrowheads meet it's the other way around: the path is blocked until
that variable or one of its descendants is held fixed.

## Using it
Add it to your project with `stet add PATH_TO_THIS_FOLDER local/causal`.

```stet
import local/causal { Diagram }

fn main() {
  diagram = Diagram.parse("""
    Exercise -> Weight -> Heart
    Exercise <- Age -> Heart
    Exercise <- Income -> Diet -> Heart
    unmeasured: Income
    """)

  // Prints "may be dependent: Age -> Exercise <- Income -> Diet".
  match diagram.independence(["Age"], ["Diet"], given: ["Weight"]) {
    :independent => Console.print("independent")
    :possibly_dependent(path) => Console.print("may be dependent: {path}")
  }

  // Prints "adjust for Age, Diet".
  match diagram.find_adjustment("Exercise", "Heart") {
    :minimal(names) => Console.print("adjust for {names.join(", ")}")
    :impossible(obstacle) => Console.print("no set works, because of {obstacle.path}")
  }
}
```
demo/main.stet is a longer example. Build and run it with `stet run demo/main.stet`.

| Call | What it does |
|-|-|
| `Diagram.parse(text)` | Reads a diagram from text. |
| `Diagram.new(arrows, unmeasured, variables)` | Builds one from (cause, effect) pairs. The last two lists can be left out. |
| `variables()`, `arrows()`, `unmeasured()` | Return what the diagram holds. |
| `independence(left, right, given)` | Returns `:independent`, or `:possibly_dependent` with a shortest open path. |
| `independent_of(names, given)` | Returns every other variable that's independent of these. |
| `open_paths(start, end, given)` | Iterates over the open paths, shortest first. |
| `open_back_doors(cause, effect, given)` | The same, for just those that enter the cause from behind. |
| `check_adjustment(cause, effect, members)` | Returns `:valid`, or why not: `:affected(name)`, `:leaves_open(path)` or `:unmeasured(name)`. |
| `find_adjustment(cause, effect)` | Returns `:minimal(names)`, or `:impossible` with a path that shows why. |

A minimal set has no member to spare, but a different set may be smaller. A call fails with a
`Problem` if the arrows form a loop, a name isn't in the diagram, a question gives a variable two
roles, or a text can't be read.

A verdict, a check or a suggestion takes time in proportion to the diagram's size. There can be
exponentially many open paths, so they're found one at a time, and each costs up to a search for each
of its variables. Take `.first_items(10)` of them, or `.list()` if the diagram is small. Very long
paths are slow: ten with 1,000 arrows each took 0.2 s, and ten with 10,000 took about 15 s.

## Writing a diagram
```text
# A comment runs to the end of its line.
Exercise <- Age -> "Heart disease"
Exercise -> Weight; Genes -> Weight
Eye_color
unmeasured: Genes, Age
```
Each line, or part between semicolons, is a chain of arrows, a variable by itself, or a list of
unmeasured variables. A name has letters or digits in any script, `_` and `.`. Put any other name in
double quotes. For a hidden common cause, give it a name and list it as unmeasured. Each new spelling
of a name is a new variable, so look over `variables()` for mistakes.

Two slips can hide a common cause, and neither is refused:
- Names are compared exactly, so two encodings of a name are two variables, even if they look the same.
  For example, `ö` can be one character, or an `o` and a combining mark.
- `Visit #1` without quotes is the variable `Visit` and then a comment, which hides the rest of the
  line. Write `"Visit #1"`.

## What's proved
The claims are on the calls in causal.stet, in terms of the names that you gave. core/meaning.stet
defines a path, when one is open, and a valid adjustment. They hold for every diagram.

**The diagram**
- It has exactly the variables, arrows and unmeasured variables that `Diagram.new` was given, and
  `variables()`, `arrows()` and `unmeasured()` return just those.
- `Diagram.new` refuses a loop of arrows or an unknown unmeasured name, and nothing else. The loop
  that it shows is really there. `Diagram.parse` does all the same with what it has read.

**Every question**
- It's refused exactly when it has an unknown name or gives a variable two roles, and the refusal
  names such a variable.
- Each path in an answer repeats no variable, and shows each arrow the way that it was drawn.

**Independence**
- A verdict of possible dependence comes with a path between the two sides that's open under the
  given set. After a verdict of independence, no such path exists.
- `independent_of` returns exactly the variables that aren't given and that no open path reaches.

**Listings**
- `open_paths` lists every open path between its two variables, once each, and nothing else.
- `open_back_doors` does the same for the open paths that enter the cause from behind. So if it's
  empty, the given set blocks them all. That isn't yet a valid adjustment, since the set may have
  something that the cause affects: `check_adjustment` decides that.
- `first_items` only returns fewer than you asked for if those are all that are left.

**Adjustment**
- A proposed set is accepted exactly when it blocks every path that enters the cause from behind, and
  has nothing that's unmeasured or that the cause affects. The reason for a refusal is true, and is
  the first kind that applies.
- A suggested set meets those same conditions. If any of its members are dropped, one of those paths
  is open.
- `:impossible` is only returned if no set meets them. Its set is exactly the measured ancestors of
  the cause or the effect, apart from those two and what the cause affects, and its path enters the
  cause from behind and is open under that set.

**Panics and endless loops**
- Each of the package's calls ends without a panic, if memory doesn't run out. Your own code can
  still panic, by passing `first_items` a negative count, or by building an `OpenPath` that doesn't
  have one more variable than directions.
- To rely on this in your own proofs, write `claim never panics` on the function that makes the
  calls. A `must not panic` line in your file is rejected.

The proofs stop at the diagram: none says that a text was read as you meant it. For a listing they
cover `next` and `first_items`, and the other ways to go through one, such as `.list()`, are Stet's
own loops over `next`. They assume the claims of Stet's libraries.

## What's only tested
- That reading a text keeps every variable, arrow, direction and unmeasured name, and which texts
  are refused. Random diagrams are written out with odd names, chains, comments and spacing, and
  read back. Every character is tried in an unquoted name and in a comment.
- That a path is a shortest one, and that a listing comes shortest first.
- That lists of names or arrows are sorted and have no repeats.
- Which minimal set is suggested.
- How paths and problems print. Paths and loops with odd names are printed and read back.
- That calls are quick. test/large.stet has diagrams of up to 400,000 variables, but it lists no long
  path that has many side branches, which is the slow case.

The tests also compare answers with a model that lists and judges every path. They try every way to
draw arrows among five variables, and random diagrams of up to nine.
