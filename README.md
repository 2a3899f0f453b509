# causal
A Stet package that reads a diagram of causes, decides which variables are independent given
others, and finds which to adjust for when estimating an effect.

It applies the rule of d-separation. A path carries association unless it passes through a variable
that's held fixed. Where two arrowheads meet it's the other way around: the path is blocked until
that variable or one of its descendants is held fixed.

## Using it
Add it to your project with `stet add PATH_TO_THIS_FOLDER local/causal`.

```stet
import local/causal { Diagram }

fn main() {
  diagram = Diagram.parse("""
    Exercise -> Weight -> Heart
    Exercise <- Age -> Heart
    Exercise <- Income -> Diet -> Heart
    unmeasured: Income
    """)

  // Prints "may be dependent: Age -> Exercise <- Income -> Diet".
  match diagram.independence(["Age"], ["Diet"], given: ["Weight"]) {
    :independent => Console.print("independent")
    :possibly_dependent(path) => Console.print("may be dependent: {path}")
  }

  // Prints "adjust for Age, Diet".
  match diagram.find_adjustment("Exercise", "Heart") {
    :minimal(names) => Console.print("adjust for {names.join(", ")}")
    :impossible(obstacle) => Console.print("no set works, because of {obstacle.path}")
  }
}
```
demo/main.stet is a longer example. Build and run it with `stet run demo/main.stet`.

| Call | What it does |
|-|-|
| `Diagram.parse(text)` | Reads a diagram from text. |
| `Diagram.new(arrows, unmeasured, variables)` | Builds one from (cause, effect) pairs. The last two lists can be left out. |
| `variables()`, `arrows()`, `unmeasured()` | Return what the diagram holds. |
| `independence(left, right, given)` | Returns `:independent`, or `:possibly_dependent` with a shortest open path. |
| `independent_of(names, given)` | Returns every other variable that's independent of these. |
| `open_paths(start, end, given)` | Iterates over the open paths, shortest first. |
| `open_back_doors(cause, effect, given)` | The same, for just those that enter the cause from behind. |
| `check_adjustment(cause, effect, members)` | Returns `:valid`, or why not: `:affected(name)`, `:leaves_open(path)` or `:unmeasured(name)`. |
| `find_adjustment(cause, effect)` | Returns `:minimal(names)`, or `:impossible` with a path that shows why. |

A minimal set has no member to spare, but a different set may be smaller. A call fails with a
`Problem` if the arrows form a loop, a name isn't in the diagram, a question gives a variable two
roles, or a text can't be read.

A verdict, a check or a suggestion takes time in proportion to the diagram's size. There can be
exponentially many open paths, so they're found one at a time, and each costs up to a search for each
of its variables. Take `.first_items(10)` of them, or `.list()` if the diagram is small.

## Writing a diagram
```text
# A comment runs to the end of its line.
Exercise <- Age -> "Heart disease"
Exercise -> Weight; Genes -> Weight
Eye_color
unmeasured: Genes, Age
```
Each line, or part between semicolons, is a chain of arrows, a variable by itself, or a list of
unmeasured variables. A name has letters or digits in any script, `_` and `.`. Put any other name in
double quotes. For a hidden common cause, give it a name and list it as unmeasured.

## What's proved
These hold for every diagram. core/rule.stet defines a path, and when one is open.
- A verdict of possible dependence comes with a path between the two sides that repeats no variable,
  and is open under the given set.
- After a verdict of independence, no such path exists. Nor does one lead to anything that
  `independent_of` returns.
- A proposed set is accepted exactly when it blocks every path that enters the cause from behind, and
  has nothing that's unmeasured or that the cause affects. The reason for a refusal is true.
- A suggested set meets those same conditions. If any of its members are dropped, one of those paths
  is open.
- `:impossible` is only returned if no set meets them, and its path is open under the set that comes
  with it.
- A listing only has open paths between its two variables.

The proofs are about variables by number, and about calls that return. Sizes and indexes that
aren't proved are checked at run time.

## What's only tested
- Reading text, building the diagram, turning names into numbers and back, and refusing bad input.
- That a path is a shortest one, and that `independent_of` leaves nothing out.
- That a listing has every open path, once and in order, and `open_back_doors` has only back doors.
- That calls finish, and quickly. test/large.stet has diagrams of up to 400,000 variables.

The tests compare answers with a model that lists and judges every path. They try every way to draw
arrows among five variables, and random diagrams of up to nine.
