// A product, and a short way to write passes and wafers, for any module's tests.
import json
import ./lot { DieBin, PassCopy, PassId, PassNumber, Wafer }
import ./product { Product }

pub const sample_product_json = `
  {"grid": {"min_x": 0, "max_x": 3, "min_y": 0, "max_y": 0},
   "bins": [{"bin": 1, "retestable": false, "good": true, "name": "prime"},
            {"bin": 2, "retestable": false, "name": "short"},
            {"bin": 3, "retestable": true, "good": true, "name": "slow"},
            {"bin": 7, "retestable": true, "good": false}],
   "min_yield": 75, "dies_per_wafer": 4}
  `

pub fn sample_product() -> Product {
  json.try_decode<Product>(sample_product_json) else panic("the sample is a valid product")
}

// `bins` has a word for each x from 0, which is a dot if the pass didn't test that die. A slash
// starts the next row, and the first row has y = 0.
pub fn sample_pass(wafer: Int, pass: PassNumber, bins: Str, host: Str = "t1") -> PassCopy {
  var dies = List<DieBin>()
  for y, row in bins.split('/').list() {
    for x, word in row.words().list() {
      if word.to_int() is some(bin) { dies.push(DieBin { x, y, bin }) }
    }
  }

  PassCopy { id: PassId { wafer, pass }, host, dies }
}

// Merges these passes, which are numbered from `first_pass`.
pub fn sample_wafer(number: Int, passes: [Str], first_pass: PassNumber = 1) -> Wafer {
  copies = List.filled_by(passes.size, i => sample_pass(number, first_pass + i, passes[i]))
  wafers = lot.assemble(sample_product(), copies) catch _ { panic("each pass has one copy") }
  wafers[0]
}
