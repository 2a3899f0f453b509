import system { FakeLog, FakeStdout }

const report = """
  Independence
    Income and Genes given []: independent
    Income and Genes given [Screening]: may be dependent, through Income -> Screening <- Genes
  Open paths
    Exercise -> Weight -> Heart_disease
    Exercise <- Age -> Heart_disease
    Exercise <- Income -> Diet -> Heart_disease
  Proposed adjustments
    [Age, Weight]: Exercise affects Weight
    [Age, Diet, Screening]: leaves open Exercise <- Income -> Screening <- Genes -> Heart_disease
    [Age, Income]: Income isn't measured
  Suggested adjustment
    [Age, Diet]
  Alternatives
    [Age, Diet]
  Cheapest adjustment
    [Age, Diet], which costs 41
  """

test "the demo prints its report" {
  var stdout = FakeStdout.new()
  code = with Console = edit stdout, Log = FakeLog.new() { main() }
  expect code == 0
  expect stdout.out.utf8_lossy() == report + "\n"
}
