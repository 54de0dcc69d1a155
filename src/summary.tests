import ./lot { DieBin, PassCopy, PassId }
import ./product { MinYield, Percent }
import ./samples { sample_product, sample_wafer }

fn summary_of(wafers: [Wafer]) -> Summary { Summary("L1", sample_product(), wafers) }

fn odd_lot() -> Summary {
  summary_of([sample_wafer(3, ["9 1 1 3 1"], first_pass: 2), sample_wafer(4, [""])])
}

test "the tables" {
  expect odd_lot().to_tables() == """
    Lot L1

    wafer  tested  first good  recovered  lost  good  to retest  doubtful  yield  holds
        3       4           3          0     0     3          0         0  75.00  missing_passes, outside_grid, unlisted_bin
        4       0           0          0     0     0          0         0      -  die_count
      lot       4           3          0     0     3          0         0  75.00  2 of 2 held

    Final bins: 4
    bin  dies  name
      1     2  prime
      3     1  slow
      9     1  -

    """
}

test "the JSON" {
  three_good: List<Text> = [
    `"tested":4,"first_good":3,"recovered":0,"lost":0,"good":3,"to_retest":0,"doubtful":0,`,
    `"yield":75.00,"bins":[{"bin":1,"dies":2,"name":"prime"},{"bin":3,"dies":1,"name":"slow"},`,
    `{"bin":9,"dies":1,"name":null}],`,
  ]
  parts: List<Text> = [
    `{"lot":"L1","wafers":[{"wafer":3,`,
    three_good.join(""),
    `"holds":["missing_passes","outside_grid","unlisted_bin"]},`,
    `{"wafer":4,"tested":0,"first_good":0,"recovered":0,"lost":0,"good":0,"to_retest":0,`,
    `"doubtful":0,"yield":null,"bins":[],"holds":["die_count"]}],"total":{`,
    three_good.join(""),
    `"held":2}}`,
  ]
  expect odd_lot().to_json() == "{parts.join("")}\n"
}

test "a lot with no dies has no yield, and no table of bins" {
  empty = summary_of([sample_wafer(4, [""])])
  expect empty.to_tables().ends_with("  0      -  1 of 1 held\n\nFinal bins: 0\n")
  expect empty.to_json().ends_with(`"yield":null,"bins":[],"held":1}}` + "\n")
}

test "a wafer that isn't held has a dash, and a full yield widens its column" {
  perfect = summary_of([sample_wafer(1, ["1 1 1 1"])])
  expect not perfect.has_held_wafer()
  expect perfect.to_tables().lines()[2..5] == [
    "wafer  tested  first good  recovered  lost  good  to retest  doubtful   yield  holds",
    "    1       4           4          0     0     4          0         0  100.00  -",
    "  lot       4           4          0     0     4          0         0  100.00  0 of 1 held",
  ]
}

// ## A model

// The sample product's bins, and one that it doesn't list.
table Bin | number: Int | is_good: Bool | is_retestable: Bool | name_json: Str {
  prime   | 1           | true          | false               | `"prime"`
  short   | 2           | false         | false               | `"short"`
  slow    | 3           | true          | true                | `"slow"`
  contact | 7           | false         | true                | "null"
  strange | 9           | false         | false               | "null"
}

// Yields of a few dies fall on these, or just beside them.
table Minimum | hundredths: Int {
  nothing     | 0
  half        | 5000
  two_thirds  | 6666
  just_above  | 6667
  everything  | 10_000
}

type Position = Int where 0 <= it <= 4  // 4 is outside the grid.
type FewDies = Int where 1 <= it <= 4
data Touch { x: Position, bin: Bin }
type Passes = [List<Touch>?; 3]  // A pass is none if no host holds it.
data Limits { min_yield: Minimum?, dies_per_wafer: FewDies? }

data ModelDie { first: Bin, final: Bin, pass: Int, refused: List<Bin> = [] }

// Follows each die on the grid through its passes.
fn model_dies(passes: Passes) -> List<ModelDie> {
  var dies = List<ModelDie>()
  for x in 0..=3 {
    var found: ModelDie? = none
    for pass, touches in passes {
      for Touch { bin, .. } in (touches else []).filter(touch => touch.x == x) {
        if edit found is some(die) {
          if die.final.is_retestable and die.pass < pass {
            die = ModelDie { ..die, final: bin, pass }
          } else {
            die.refused.push(bin)
          }
        } else {
          found = ModelDie { first: bin, final: bin, pass }
        }
      }
    }

    if found is some(die) { dies.push(die) }
  }

  dies
}

fn ModelDie.is_doubtful(self) -> Bool { @final.is_good and @refused.any(bin => not bin.is_good) }

fn model_yield(dies: [ModelDie]) -> Int? {
  if dies.is_empty() { return none }
  var hundredths = 10_000
  while hundredths * dies.size > 10_000 * dies.count(die => die.final.is_good) { hundredths -= 1 }
  hundredths
}

fn model_figures(dies: [ModelDie]) -> json.Writer {
  var bins = List<Text>()
  for count in reverse 1..=dies.size {
    for bin in Bin.all.filter(each => dies.count(die => die.final == each) == count) {
      row = json.object().put("bin", bin.number).put("dies", count).raw("name", bin.name_json)
      bins.push(row.finish())
    }
  }

  json.object()
    .put("tested", dies.size)
    .put("first_good", dies.count(die => die.first.is_good))
    .put("recovered", dies.count(die => die.final.is_good and not die.first.is_good))
    .put("lost", dies.count(die => die.first.is_good and not die.final.is_good))
    .put("good", dies.count(die => die.final.is_good))
    .put("to_retest", dies.count(die => die.final is :contact))
    .put("doubtful", dies.count(die => die.is_doubtful()))
    .raw("yield", model_yield(dies).map(n => "{n / 100}.{(n % 100).zero_pad(2)}") else "null")
    .raw_list("bins", bins)
}

fn model_holds(passes: Passes, limits: Limits) -> List<Text> {
  dies = model_dies(passes)
  highest = passes.find_last_where(pass => pass is not none) else 0
  reasons: List<(Text, Bool)> = [
    ("missing_passes", passes[..highest].any(pass => pass is none)),
    ("die_count", dies.is_empty() or dies.size != (limits.dies_per_wafer else dies.size)),
    ("outside_grid", passes.any(pass => (pass else []).any(touch => touch.x == 4))),
    ("unlisted_bin", dies.any(die => die.final is :strange)),
    ("doubtful_die", dies.any(die => die.is_doubtful())),
    ("low_yield", (model_yield(dies) else 10_000) < (limits.min_yield?.hundredths else 0)),
  ]
  reasons.filter(((_, applies)) => applies).map(((name, _)) => name)
}

fn summarize(wafers: [Passes], limits: Limits) -> Summary {
  var copies = List<PassCopy>()
  for wafer, passes in wafers {
    for at, pass in passes {
      dies = (pass else continue).map(touch => DieBin { x: touch.x, y: 0, bin: touch.bin.number })
      copies.push(PassCopy { id: PassId { wafer, pass: at + 1 }, host: "t1", dies })
    }
  }

  product = Product {
    ..sample_product(),
    min_yield: limits.min_yield.map(least => MinYield { percent: Percent.units(least.hundredths) }),
    dies_per_wafer: limits.dies_per_wafer.map(count => Int(count)),
  }

  Summary("L1", product, lot.assemble(product, copies.reversed()))
}

test "the summary matches a simple model" (wafers: [Passes; 3], limits: Limits) {
  var rows = List<Text>(), held = 0
  for wafer, passes in wafers {
    if passes.all(pass => pass is none) { continue }
    reasons = model_holds(passes, limits)
    if not reasons.is_empty() { held += 1 }
    members = model_figures(model_dies(passes)).put("holds", reasons).finish()
    rows.push("\{\"wafer\":{wafer},{members[1..]}")
  }

  total = model_figures(wafers.flat_map(passes => model_dies(passes))).put("held", held).finish()
  expected = json.object().put("lot", "L1").raw_list("wafers", rows).raw("total", total).finish()
  actual = summarize(wafers, limits)
  expect actual.to_json() == "{expected}\n" and actual.has_held_wafer() == (held > 0)
}

test "no refused retest or die outside the grid changes a yield" (passes: Passes, bin: Bin) {
  // A pass's second reading of a die is always refused.
  var noisy = passes
  for edit pass in noisy {
    if edit pass is some(touches) {
      touches += touches.map(touch => Touch { ..touch, bin }) + [Touch { x: 4, bin }]
    }
  }

  limits = Limits { min_yield: none, dies_per_wafer: none }
  before = summarize([passes], limits).total.figures.value
  after = summarize([noisy], limits).total.figures.value
  expect after.yield == before.yield and after.bins == before.bins
}
